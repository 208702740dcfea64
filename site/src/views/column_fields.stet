// Asks which of an export's columns is which.
import ../text/sheet { Column, Layout }

const longest_value = 26

pub view ColumnFields(columns: [Column], layout: Layout, on.choose: Layout) {
  <div class="fields pairs">
    <label>
      "Time column"
      <select value={layout.time} on.change={on.choose(Layout { ..layout, time: value })}>
        <Options columns={columns}/>
      </select>
    </label>
    <label>
      "Amount column"
      <select value={layout.amount} on.change={on.choose(Layout { ..layout, amount: value })}>
        <option value="">"Choose one"</option>
        <Options columns={columns}/>
      </select>
    </label>
  </div>
}

view Options(columns: [Column]) {
  for i, column in columns key i { <option value="{i}">{describe(column, i)}</option> }
}

fn describe(column: Column, position: Int) -> Text {
  name = if column.heading.is_empty() { "Column {position + 1}" } else { column.heading }
  values = column.first_values.map(it => Text(it.first_bytes(longest_value)))
  "{name} ({if values.is_empty() { "blank" } else { values.join(", ") }})"
}
