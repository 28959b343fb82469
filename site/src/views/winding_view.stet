import extra/data_table { column }
import ../rules/amounts { Skein, skeins }
import ../rules/lengths { in_cm }
import ../rules/spans { pieces }
import ../studio

pub view WindingView() {
  live winding = studio.design.winding
  live rows = skeins(studio.plan, studio.tape)

  <section class="sheet winding">
    <header>
      <h2>"Wind the warp"</h2>
      <dl class="settings">
        <div><dt>"Take-up"</dt><dd>"{@winding.take_up}%"</dd></div>
        <div><dt>"Fringe at each end"</dt><dd>"{@winding.fringe} cm"</dd></div>
        <div><dt>"Loom waste at the top"</dt><dd>"{@winding.top_waste} cm"</dd></div>
        <div><dt>"Loom waste at the bottom"</dt><dd>"{@winding.bottom_waste} cm"</dd></div>
        <div><dt>"Yarn"</dt><dd>"{@winding.grist.with_commas()} m per 100 g"</dd></div>
      </dl>
    </header>
    <div>
      if @winding.allows_nothing() {
        <p class="alert warning" role="status">
          "Nothing is allowed for the loom. Set the take-up and loom waste under Mirror & size, or the cloth will come out short."
        </p>
      }
      <Lengths/>
      // The rows are short, so up to three tables stand side by side.
      <div class="skeins">
        for part in pieces(@rows.size, max(8, @rows.size.ceil_div(3))) key part.from {
          <SkeinTable rows={@rows[part.from..part.to]}/>
        }
      </div>
    </div>
  </section>
}

view Lengths() {
  mark = studio.tape.mark()

  <ul class="lengths">
    <li>"Cut each thread "<strong>"{in_cm(studio.tape.cut_length())} cm"</strong>" long."</li>
    <li>
      "The mark is "
      <strong>
        if mark == 0 { "at" } else { "{in_cm(mark)} cm from" }" the top cut end"
      </strong>
      "."
    </li>
    if studio.tape.is_folded {
      <li>"The fold is "<strong>"{in_cm(studio.tape.fold())} cm from the mark"</strong>"."</li>
    }
    <li><WarpAmount/></li>
  </ul>
}

pub view WarpAmount() {
  "The whole warp is "
  <strong>"{studio.amount.meters.with_commas()} m"</strong>
  " of yarn, and weighs "
  <strong>"{studio.amount.grams.with_commas()} g"</strong>
  "."
}

view SkeinTable(rows: List<Skein>) {
  live columns = [
    column("bundle", "Bundle", sortable: false),
    column("threads", "Threads", sortable: false, numeric: true),
    column("meters", "Meters", sortable: false, numeric: true),
  ]

  live table =
    data_table.table(rows, row => row.bundle, @columns, data_table.Query { page_size: rows.size })

  <data_table.Table table={@table} label="What to wind for each bundle" cards={false}/>
}
