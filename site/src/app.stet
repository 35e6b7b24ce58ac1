// The Average Bean: glimpse a patio of coffee beans, and mix their average color.
import widgets/dialog
import ./game
import ./history { Progress }
import ./luck { Luck, RealLuck }
import ./mixer { Mixer }
import ./notebook { Notebook }
import ./report { Report }
import ./reveal { Reveal }
import ./round { Unsaved }
import ./stage { Stage }
import ./welcome { Looking, Welcome }

with Luck = RealLuck {}

// A guess that's been locked in can't be copied or dropped, and its only way out is to be saved.
claim never uses Unsaved.into_parts except [game.save]

// It's saved as it was locked in, with the harvest or the follow-up that it was dealt for.
claim before Notebook.add(_, trial, dealt_for) { Unsaved.into_parts returned (trial, dealt_for) }

// Nothing else writes to the notebook, and it's only started over once the player has agreed.
claim never uses Storage.set except [game.save, game.start_over]
claim before game.start_over() { dialog.confirm returned true }

view Page() {
  // Holding Enter down would otherwise press each button as it appeared.
  <div class="page dark" on.keydown.enter={if event.repeat { event.prevent_default() }}>
    <header class="masthead">
      <h1>"The Average Bean"</h1>
      <Progress/>
      <button disabled={game.is_mid_batch} on.click={game.toggle_report()}>
        if game.is_report_open { "Back to the patio" } else { "Your eye" }
      </button>
    </header>
    if game.is_report_open { <Report/> } else { <Table/> }
    <dialog.ConfirmDialog/>
  </div>
}

view Table() {
  <main class="table">
    <Stage/>
    <section class="panel">
      match game.phase {
        :welcome => <Welcome/>
        :looking => <Looking/>
        :mixing => <Mixer/>
        :revealed => <Reveal/>
      }
    </section>
  </main>
}
