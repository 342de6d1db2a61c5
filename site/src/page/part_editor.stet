// The controls for the part that's selected.
import icons { Icon }
import ../puppet/breath
import ../puppet/pattern { Cloth, Part, Side, Stuffing }
import ../puppet/stiffening
import ./workshop

pub view PartEditor(index: Int, part: Part) {
  live is_held_back = stiffening.is_held_back(workshop.puppet, workshop.drawn.parts, index)

  <div class="editor">
    <div class="row">
      <input
        aria-label="Name"
        maxlength="20"
        placeholder="Part {part.id}"
        value={part.name}
        on.input={workshop.rename(value)}
      />
      <Cloths chosen={part.cloth}/>
      if workshop.drawn.picked == part.id {
        <button class="small end" on.click={workshop.pick_chest(none)}>"Unpick chest"</button>
      } else {
        <button class="small end" on.click={workshop.pick_chest(part.id)}>
          <Icon name={icons.heart}/>"Pick as chest"
        </button>
      }
      <button
        class="small icon"
        aria-label="Remove"
        data-tip="Remove"
        on.click={workshop.remove_selected()}
      >
        <Icon name={icons.trash}/>
      </button>
    </div>
    <div class="row">
      <div class="segmented" role="group" aria-label="Place">
        for side in Side.all {
          <button class="small" aria-pressed={part.side == side} on.click={workshop.set_side(side)}>
            {side.label}
          </button>
        }
      </div>
      <div class="row">
        <div class="segmented" role="group" aria-label="Stuffing">
          for stuffing in Stuffing.all {
            <button
              class="small"
              aria-pressed={part.stuffing == stuffing}
              on.click={workshop.set_stuffing(stuffing)}
            >
              {stuffing.label}
            </button>
          }
        </div>
        <label class="switch">
          <input
            type="checkbox"
            role="switch"
            checked={part.is_stiff}
            on.change={workshop.set_stiff(checked)}
          />
          "Stiff"
        </label>
      </div>
    </div>
    <p class="facts">
      "Holds a circle {(part.pillow.room() / 5.0).to_fixed(0)} cm across. {seam_note(index)} {breath_note(index)}"
      if part.is_stiff { " It keeps its shape." }
      if @is_held_back { " A stiff part holds it back." }
    </p>
  </div>
}

pub view Cloths(chosen: Cloth) {
  <div class="cloths" role="group" aria-label="Cloth">
    for cloth in Cloth.all {
      <button
        class="plain cloth-{cloth.name}"
        aria-label={cloth.label}
        data-tip={cloth.label}
        aria-pressed={cloth == chosen}
        on.click={workshop.set_cloth(cloth)}
      ></button>
    }
  </div>
}

fn seam_note(index: Int) -> Text {
  var names = List<Text>()
  for other, part in workshop.drawn.parts {
    if workshop.puppet.are_sewn(index, other) { names.push(part.title()) }
  }

  match names.size {
    0 => "Not sewn to anything."
    1..=2 => "Sewn to {names.join(" and ")}."
    else => "Sewn to {names.size} parts."
  }
}

fn breath_note(index: Int) -> Text {
  if workshop.drawn.chest() == index { return "Breath starts here." }
  delay = breath.arrival(workshop.puppet, index) else return "No breath reaches it from the chest."
  "Breath arrives in {delay.to_fixed(1)} s."
}
