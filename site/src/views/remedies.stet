// Compares all the remedies, now that nothing about the customer has to be hidden.
import fields
import extra/data_table
import ../rules/facts { Facts, satisfies }
import ../rules/policy { Remedy }
import ../words/handbook { why_not }

data Row { remedy: Text, cost: Int, permitted: Text, suitable: Text, is_best: Bool }
pub Row is fields.Fields

fn row_for(facts: Facts, remedy: Remedy) -> Row {
  purchase = facts.purchase
  Row {
    remedy: remedy.label,
    cost: purchase.cost(remedy),
    permitted: if purchase.obstacle(remedy) is some(reason) {
      "No, {why_not(reason, purchase)}"
    } else {
      "Yes"
    },
    suitable: suitability(facts, remedy),
    is_best: facts.best_remedy() == remedy,
  }
}

fn suitability(facts: Facts, remedy: Remedy) -> Text {
  if not satisfies(remedy, facts.goal) { return "No" }

  is_wrong_part = remedy == :spare_base and not facts.purchase.meets(:base_failed)
  if is_wrong_part { "No, it wouldn't mend it" } else { "Yes" }
}

pub view Remedies(facts: Facts) {
  live columns = [
    data_table.column("remedy", "Remedy"),
    data_table.column("cost", "Cost", numeric: true),
    data_table.column("permitted", "Permitted", cell_class: "wrap"),
    data_table.column("suitable", "Suits her", cell_class: "wrap"),
  ]
  live rows = Remedy.all.map(remedy => row_for(facts, remedy))
  live table = data_table.table(@rows, row => row.remedy, @columns)

  <data_table.Table table={@table} label="Remedies" class="remedies">
    view cell(row, field) {
      text = @table.cell_text(row, field)
      match field {
        "remedy" if row.is_best => <b class="best">"{text} ★"</b>
        "remedy" => "{text}"
        "cost" => "${row.cost}"
        else => <span class={if text == "Yes" { "success" } else { "muted" }}>
          {text}
        </span>
      }
    }
  </data_table.Table>
}
