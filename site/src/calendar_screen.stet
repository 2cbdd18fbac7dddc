// The staff's first screen: how much is free, and what each New Year will add.
import icons { Icon }
import extra/data_table { Query }
import widgets/tooltips
import ../../share/years { Year }
import ../../src/calendar { Calendar, NewYear }
import ./layout { Office }
import ./timeline { StatusLabel }
import ./work_table { WorkTable }

view CalendarScreen(
  edit year: Year? = none,
  edit page: Int = 1,
  edit page_size: Int = 25,
) at "/calendar" in Office {
  live shown = await Server.calendar.around(@year, Query { page: @page, page_size: @page_size })
  live chosen = @shown.chosen_year
  live stretch = @shown.years.size

  fn choose(other: Int) { (@year, @page) = (Year.of(other), 1) }

  <title>"Calendar"</title>
  <header>
    <hgroup>
      <h1>"Copyright calendar"</h1><p>"Where the collection stands in {@shown.this_year}."</p>
    </hgroup>
    <a class="button" href="/"><Icon name={icons.landmark}/>"Visitors' gallery"</a>
  </header>
  <Totals shown={@shown}/>
  <section>
    <div class="row">
      <h2>"Works freed each New Year"</h2>
      <button
        class="icon ghost end"
        aria-label="Earlier years"
        on.click={choose(@chosen - @stretch)}
      >
        <Icon name={icons.chevron_left}/>
      </button>
      <button class="icon ghost" aria-label="Later years" on.click={choose(@chosen + @stretch)}>
        <Icon name={icons.chevron_right}/>
      </button>
    </div>
    <Chart new_years={@shown.years} chosen={@chosen} on.choose={choose(value)}/>
    <p class="legend muted">
      <span><i class="exact"></i>"In exactly that year"</span>
      <span><i class="at-the-latest"></i>"In that year at the latest"</span>
      if @shown.open_ended > 0 {
        <a href="/works?sort=-release">
          "{@shown.open_ended.with_noun("work has", "works have")} no latest year"
        </a>
      }
    </p>
  </section>
  <section>
    <h2>"Free from 1 January {@chosen}"</h2>
    <WorkTable
      key={@chosen}
      works={@shown.works}
      this_year={@shown.this_year}
      label="That year's works"
      empty="No work becomes free on that day."
      on.query={(@page, @page_size) = (value.page, value.page_size)}
    />
  </section>
}

view Totals(shown: Calendar) {
  <dl class="stats">
    <div>
      <dt><StatusLabel status={:free}/></dt>
      <dd><a href="/works?filter=status:free">{shown.free.with_commas()}</a></dd>
    </div>
    <div>
      <dt><StatusLabel status={:uncertain}/></dt>
      <dd><a href="/works?filter=status:uncertain">{shown.possibly_free.with_commas()}</a></dd>
    </div>
    <div>
      <dt><StatusLabel status={:protected}/></dt>
      <dd><a href="/works?filter=status:protected">{shown.in_copyright.with_commas()}</a></dd>
    </div>
  </dl>
}

view Chart(new_years: List<NewYear>, chosen: Int, on.choose: Int) {
  live tallest = F64(max(new_years.map(total).max() else 0, 1))

  <div class="chart">
    for column in new_years {
      <button
        class="plain"
        aria-pressed={column.year == chosen}
        aria-label="{column.year}: {total(column).with_noun("work", "works")}"
        data-tip="{column.exact} exactly, {column.at_the_latest} at the latest"
        on.click={on.choose(column.year)}
      >
        <b>
          if total(column) > 0 { "{total(column)}" }
        </b>
        <i class="at-the-latest" style.height="{8.0 * F64(column.at_the_latest) / @tallest}rem"></i>
        <i class="exact" style.height="{8.0 * F64(column.exact) / @tallest}rem"></i>
        <small>"{column.year}"</small>
      </button>
    }
  </div>
  <tooltips.Tooltips/>
}

fn total(column: NewYear) -> Int { column.exact + column.at_the_latest }
