// The list of the puppet's parts.
import icons { Icon }
import ./workshop

pub view Parts() {
  live chest = workshop.drawn.chest()

  <section class="panel parts" aria-labelledby="parts-title">
    <header>
      <h2 id="parts-title">"Parts"</h2>
      <p role="status">{chest_note()}</p>
    </header>
    <ul class="chips">
      for index, part in workshop.drawn.parts {
        <li>
          <button
            class="small cloth-{part.cloth.name}"
            aria-pressed={workshop.selected == index}
            on.click={workshop.select(part.id)}
          >
            {part.title()}
            if @chest == index { <Icon name={icons.heart}/> }
            if not workshop.puppet.breathing.has(index) { <em>" loose"</em> }
          </button>
        </li>
      }
    </ul>
  </section>
}

fn chest_note() -> Text {
  chest = workshop.drawn.parts[workshop.drawn.chest() else return "There are none yet."]
  why = if workshop.drawn.picked == chest.id {
    "as you picked"
  } else {
    "for holding the largest circle"
  }

  "The chest is {chest.title()}, {why}."
}
