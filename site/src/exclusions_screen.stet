// The coordinator's report of which stores are shut out most often.
import locale
import extra/data_table
import ../../src/exclusions { ShopTally, SubjectTally }
import ../../share/periods { Period }
import ./layout { Shell }

view ExclusionsScreen(edit period: Period = :all_time) at "/exclusions" in Shell {
  live report = await Server.exclusions.report(@period)
  live affected = @report.shops.count(shop => shop.shut_out > 0)

  <title>"Exclusions"</title>
  <header>
    <hgroup>
      <h1>"Who gets shut out"</h1>
      <p>
        "A store counts once for each thread that it asked to join and was refused, unless it was then inside another thread on that subject."
      </p>
    </hgroup>
    <div class="segmented" role="group" aria-label="Period">
      for choice in Period.all {
        <button aria-pressed={choice == @period} on.click={@period = choice}>{choice.label}</button>
      }
    </div>
  </header>
  <dl class="stats">
    <div><dt>"Times shut out"</dt><dd>"{@report.shops.sum(shop => shop.shut_out)}"</dd></div>
    <div><dt>"Stores affected"</dt><dd>"{@affected} of {@report.shops.size}"</dd></div>
    <div><dt>"Parallel threads started"</dt><dd>"{@report.parallel_threads}"</dd></div>
  </dl>
  <div class="with-aside">
    <Ranking shops={@report.shops}/>
    <aside><ContestedSubjects subjects={@report.subjects}/></aside>
  </div>
}

view Ranking(shops: List<ShopTally>) {
  live most = max(1, shops.map(shop => shop.shut_out).max() else 0)
  live columns = [
    data_table.column("label", "Store"),
    data_table.column("shut_out", "Times shut out"),
    data_table.column("rivals", "Rivals", cell_class: "rival-count"),
    data_table.column("latest", "Most recently", cell_class: "latest"),
  ]
  live table = data_table.table(shops, shop => shop.id, @columns)

  <div class="stack">
    <data_table.Table table={@table} label="Stores, most excluded first" empty="No stores yet.">
      view cell(shop, field) {
        match field {
          "label" => <a class="row-link" href="/stores/{shop.id}">{shop.label}</a>
          "shut_out" => <Bar count={shop.shut_out} most={@most}/>
          "latest" => if shop.latest is some(at) { "{locale.moment_date(at)}" } else { "–" }
          else => "{@table.cell_text(shop, field)}"
        }
      }
    </data_table.Table>
    if @table.page_count > 1 { <data_table.Footer table={@table}/> }
  </div>
}

view Bar(count: Int, most: Int) {
  <span class="bar">
    <span class="track"><span class="fill" style.width="{count * 100 / most}%"></span></span>
    <strong>"{count}"</strong>
  </span>
}

view ContestedSubjects(subjects: List<SubjectTally>) {
  <section class="card stack contested">
    <h2>"Most contested subjects"</h2>
    if subjects.is_empty() {
      <p class="muted">"No refusal was counted in this period."</p>
    }
    <ul class="plain-list">
      for subject in subjects {
        <li>
          <a href="/threads/{subject.id}">{subject.title}</a>
          <small class="muted">
            "{subject.shops.with_noun("store", "stores")} shut out · {subject.threads.with_noun("thread", "threads")}"
          </small>
        </li>
      }
    </ul>
  </section>
}
