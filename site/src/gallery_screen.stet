// The visitors' screens: the works that are free, and one of them by itself.
import icons { Icon }
import extra/data_table/pagination { Pagination }
import ../../src/gallery { Exhibit, Wanted }
import ../../src/term
import ../../src/works { Kind }
import ./layout { Public }
import ./picture { LargePicture, PublicPicture }
import ./wording

view GalleryScreen(
  edit search: Text = "",
  edit kind: Kind? = none,
  edit only_new: Bool = false,
  edit page: Int = 1,
) at "/" in Public {
  live law = await Server.term.current()
  live wall = await Server.gallery.browse(Wanted {
    search: @search,
    kind: @kind,
    only_new: @only_new,
    page: @page,
  })

  <div class="welcome">
    <div>
      <h1>"Art that belongs to everyone"</h1>
      <p>
        "In the Netherlands, copyright ends on the New Year after a work's last maker has been dead for {@law.term.with_noun("year", "years")}. These works from our collection have passed that day."
      </p>
    </div>
    <dl class="figures">
      <div><dt>"Free works"</dt><dd>{@wall.free.with_commas()}</dd></div>
      <div><dt>"New in {@law.year}"</dt><dd>{@wall.newly_free.with_commas()}</dd></div>
    </dl>
  </div>
  <div class="row filters">
    <input
      type="search"
      aria-label="Search"
      placeholder="Search by title or maker"
      value={edit @search}
      on.input={@page = 1}
    />
    <select aria-label="Kind" value={edit @kind} on.change={@page = 1}>
      <option value="">"All kinds"</option>
      for choice in Kind.all.filter(it => @wall.kinds.has(it) or @kind == it) key choice {
        <option value={choice.name}>{choice.title}</option>
      }
    </select>
    <label>
      <input type="checkbox" checked={edit @only_new} on.change={@page = 1}/>"Only this year's"
    </label>
  </div>
  if @wall.works.is_empty() {
    <p class="empty">
      if @wall.free == 0 { "No works are free yet." } else { "No free works match." }
    </p>
  }
  <ul class="wall">
    for work in @wall.works { <Tile work={work} this_year={@law.year}/> }
  </ul>
  if @wall.page_count > 1 {
    <Pagination page={@wall.page} page_count={@wall.page_count} on.change={@page = value}/>
  }
}

view Tile(work: Exhibit, this_year: Int) {
  <li>
    <a href="/free/{work.id}" aria-label={work.title}>
      <PublicPicture work={work}/>
      <h2>{work.title}</h2>
      <span>{work.makers.map(maker => maker.name).join(", ")}</span>
      <small class="muted">{wording.facts([work.kind.title, work.dated])}</small>
      if work.free_since == this_year { <span class="badge success">"Newly free"</span> }
    </a>
  </li>
}

view ExhibitScreen(id: Text) at "/free/{id}" in Public {
  live work = await Server.gallery.one(id)

  <title>{@work.title}</title>
  <a class="back" href="/"><Icon name={icons.arrow_left}/>"All free works"</a>
  <article class="exhibit">
    <LargePicture work={@work}/>
    <div class="stack">
      <hgroup>
        <h1>{@work.title}</h1>
        <p>{wording.facts([@work.kind.title, @work.dated, @work.number])}</p>
      </hgroup>
      if not @work.description.is_blank() { <p class="description">{@work.description}</p> }
      <ul class="list">
        for i, maker in @work.makers key i {
          <li>
            <div><strong>{maker.name}</strong><small>{maker.about}</small></div>
            <span>"Died {maker.death.label()}"</span>
          </li>
        }
      </ul>
      <p class="alert success">{wording.free_since(@work.free_since, @work.is_exact)}</p>
    </div>
  </article>
}
