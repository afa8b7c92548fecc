// The five counts, as the last columns of a table.
import extra/term_ui as ui
import ./counts { Counts }

// Totals over many walks can be wider than their titles.
pub const all = [
  ui.TableColumn { title: "Right", width: :fit, align: :right },
  ui.TableColumn { title: "Wrong", width: :fit, align: :right },
  ui.TableColumn { title: "Late", width: :fit, align: :right },
  ui.TableColumn { title: "Again", width: :fit, align: :right },
  ui.TableColumn { title: "Missed", width: :fit, align: :right },
]

pub fn cells(total: Counts) -> List<Text> {
  [total.right, total.wrong, total.late, total.again, total.missed].map(count => "{count}")
}
