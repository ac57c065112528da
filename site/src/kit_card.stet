// One size in one dye lot: its ready sets, and how far along each part is.
import ../../share/sets { Part, Pieces }
import ../../share/stages { Stage }
import ../../share/tally { Tally }
import ../../src/lots { DyeLot }
import ./bra { Bra }

pub view KitCard(lot: DyeLot, size: Str, tally: Tally) {
  <article class="card kit" class.has-sets={tally.ready() > 0}>
    <header>
      <Bra lot={lot} filled={parts_on_shelf(tally)}/>
      <h3><a href="/sets/{lot.code}/{size}" aria-label="{size} in {lot.code}">{size}</a></h3>
      <p class="ready"><b>{tally.ready().with_commas()}</b> " ready"</p>
    </header>
    for part in Part.all key part { <PartBar part={part} tally={tally}/> }
    <footer>
      if tally.on_the_way() > 0 {
        <span class="badge primary">"{tally.on_the_way()} on the way"</span>
      }
      if tally.all().missing() != Pieces {} {
        <span class="muted">"Short of {in_words(tally.all().missing())}"</span>
      }
    </footer>
  </article>
}

// The parts that there are enough finished pieces of for a set.
pub fn parts_on_shelf(tally: Tally) -> List<Part> {
  Part.all.filter(part => tally.finished.sets_worth(part) > 0)
}

// Such as "3 cups, 1 band".
pub fn in_words(pieces: Pieces) -> Text {
  present = Part.all.filter(part => pieces.count(part) > 0)
  present.map(part => part.counted(pieces.count(part))).join(", ")
}

// A kit's bars are drawn to one scale, in sets, so the shortest is the part that holds it back.
view PartBar(part: Part, tally: Tally) {
  longest = Part.all.map(it => exact_sets(tally.all(), it)).max() else 0.0
  counts = bar_order.map(stage => "{tally.at(stage).count(part)} {stage.title.lower_ascii()}")
  summary = "{part.title}: {counts.join(", ")}"

  <div class="part">
    <span>{part.title}</span>
    <span class="bar" role="img" aria-label={summary} title={summary}>
      for stage in bar_order key stage {
        percent = 100.0 * exact_sets(tally.at(stage), part) / max(longest, 0.5)
        <span class="fill-{stage.name}" style.width="{percent.round_to(1)}%"></span>
      }
    </span>
    <span class="number">{tally.finished.count(part).with_commas()}</span>
  </div>
}

const bar_order: List<Stage> = [:finished, :sewing, :waiting]

fn exact_sets(pieces: Pieces, part: Part) -> F64 { F64(pieces.count(part)) / F64(part.per_set) }

pub view Legend() {
  <ul class="legend">
    for stage in bar_order key stage {
      <li><span class="fill-{stage.name}"></span> {stage.title}</li>
    }
  </ul>
}
