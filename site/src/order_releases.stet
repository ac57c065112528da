// What went into an order: its releases, and the bundles that their pieces came from.
import locale
import ../../src/order_releases { OrderRelease }
import ./lot_name { LotName }
import ./pick_line { PickedPieces }

pub view OrderReleases(made: List<OrderRelease>, is_supervisor: Bool) {
  <section class="order-releases">
    <h2>"Releases"</h2>
    if made.is_empty() {
      <p class="muted">"There are no releases for this order."</p>
    } else if not is_supervisor {
      <p class="muted">
        "Your name is beside the bundles that you sewed. Supervisors see everyone's."
      </p>
    }
    for release in made {
      <ReleaseCard release={release} is_supervisor={is_supervisor}/>
    }
  </section>
}

view ReleaseCard(release: OrderRelease, is_supervisor: Bool) {
  title = "Release {release.number}"

  <article class="card" aria-label={title}>
    <header>
      <h3>
        if is_supervisor { <a href="/releases/{release.number}">{title}</a> } else { "{title}" }
        if release.is_taken_back { " " <span class="badge warning">"Taken back"</span> }
      </h3>
      <span class="muted made-at">{locale.date_time(release.made_at)}</span>
    </header>
    <p class="contents">
      <b>"{release.sets.with_noun("set", "sets")} of {release.size}"</b>
      " in "
      <LotName lot={release.lot}/>
    </p>
    <ul class="list">
      for line in release.lines key line.pick.bundle {
        <li>
          <PickedPieces line={line.pick}/>
          if line.sewer is some(name) { " " <span class="muted sewer">"sewn by {name}"</span> }
        </li>
      }
    </ul>
  </article>
}
