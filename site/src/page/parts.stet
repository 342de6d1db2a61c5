// The list of the puppet's parts.
import icons { Icon }
import ./part_editor { Cloths, PartEditor }
import ./workshop

pub view Parts() {
  live chest = workshop.drawn.chest()

  <section class="panel parts" aria-labelledby="parts-title">
    <header>
      <h2 id="parts-title">"Parts"</h2>
      <p role="status">{chest_note()}</p>
    </header>
    <ul class="chips">
      for index, part in workshop.drawn.parts {
        <li>
          <button
            class="small cloth-{part.cloth.name}"
            aria-pressed={workshop.selected == index}
            on.click={workshop.select(part.id)}
          >
            {part.title()}
            if @chest == index { <Icon name={icons.heart}/> }
            if not workshop.puppet.breathing.has(index) { <em>" loose"</em> }
          </button>
        </li>
      }
    </ul>
    if workshop.selected is some(index) {
      <PartEditor
        key={workshop.drawn.parts[index].id}
        index={index}
        part={workshop.drawn.parts[index]}
      />
    } else {
      <div class="editor">
        <div class="row">"Cloth for the next part" <Cloths chosen={workshop.cloth}/></div>
        <p class="facts">
          "Parts that overlap are sewn together. Choose one to change its cloth, make a pair of it, or pick it as the chest."
        </p>
      </div>
    }
  </section>
}

fn chest_note() -> Text {
  chest = workshop.drawn.parts[workshop.drawn.chest() else return "There are none yet."]
  why = if workshop.drawn.picked == chest.id {
    "as you picked"
  } else {
    "for holding the largest circle"
  }

  "The chest is {chest.title()}, {why}."
}
