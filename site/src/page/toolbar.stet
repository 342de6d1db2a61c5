// The page's heading, with the buttons that act on the whole puppet.
import icons { Icon }
import widgets/menus
import widgets/toasts
import ../puppet/design { Saved }
import ../puppet/pattern { Pattern }
import ../puppet/samples { Sample }
import ./cupboard { Kept }
import ./cutting_table
import ./workshop

pub view Toolbar() {
  <header class="masthead">
    <hgroup>
      <h1>"Outlines That Take a Breath"</h1>
      <p>"Draw flat outlines, and they swell into a cloth puppet."</p>
    </hgroup>
    <div class="row">
      <button
        class="icon ghost"
        aria-label="Undo"
        data-tip="Undo"
        disabled={not workshop.can_undo}
        on.click={workshop.undo_step()}
      >
        <Icon name={icons.undo_2}/>
      </button>
      <button
        class="icon ghost"
        aria-label="Redo"
        data-tip="Redo"
        disabled={not workshop.can_redo}
        on.click={workshop.redo_step()}
      >
        <Icon name={icons.redo_2}/>
      </button>
      <menus.Menu class="ghost">
        view label() { "Examples" <Icon name={icons.chevron_down}/> }
        for sample in Sample.all {
          <menus.MenuItem on.click={start_from(sample.pattern())}>{sample.label}</menus.MenuItem>
        }
        for i, kept in cupboard.puppets {
          <KeptPuppet number={i + 1} kept={kept}/>
        }
      </menus.Menu>
      <button class="primary" on.click={start_from(Pattern {})}>
        <Icon name={icons.scissors}/>"New puppet"
      </button>
    </div>
  </header>
}

view KeptPuppet(number: Int, kept: Kept) {
  live name = "Your puppet {number} ({kept.saved.part_count().with_noun("part", "parts")})"

  <div class="kept" role="group">
    <menus.MenuItem on.click={bring_back(kept.saved)}>{@name}</menus.MenuItem>
    <menus.MenuItem
      class="bin"
      aria-label="Delete {@name}"
      on.click={cupboard.ask_to_delete(kept.id, @name)}
    >
      <Icon name={icons.trash}/>
    </menus.MenuItem>
  </div>
}

fn bring_back(kept: Saved) {
  match kept.restored() {
    some(made) => start_from(made.drawn)
    none => toasts.show("That puppet couldn't be read.", kind: :error)
  }
}

// Replaces the puppet, and then puts the Draw tool in hand.
action start_from(drawn: Pattern) {
  skip if running

  if await workshop.replace_puppet(drawn) { cutting_table.take_up(:draw) }
}
