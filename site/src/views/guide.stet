// How to read a spiral, with pictures that are drawn by the same code as the game's.
import browser
import widgets/dialog
import widgets/shortcuts
import ../keys
import ../paint/cutaway
import ../paint/easel { Easel }
import ../paint/horn_tile { pearls }
import ../play
import ../rules/horn { Hand, Horn, way_out }
import ../rules/pose { Pose }
import ./horns { Tile }

const sample = Horn { hand: :right, ridges: 3, spacing: :medium, taper: :even }

pub view Guide(on.close) {
  <dialog.Dialog class="guide" aria-label="How to read a spiral" on.close={on.close()}>
    <header>
      <h2>"How to read a spiral"</h2>
      <button class="primary" on.click={on.close()}>
        if play.practice is none { "Back to the oak" } else { "Back to the elm" }
      </button>
    </header>
    <div class="lessons"><Twist/><FarWall/><Counting/></div>
    <shortcuts.Sheet
      class="keys"
      class.packed={play.practice is not none}
      commands={keys.commands}
    />
  </dialog.Dialog>
}

view Twist() {
  <section>
    <h3>"1. Which way does it twist?"</h3>
    <div class="pair">
      for hand in Hand.all {
        <figure>
          <Tile
            horn={Horn { ..sample, hand }}
            pose={Pose { heading: 90.0 }}
            pearl={pearls[Int(hand)]}
          />
          <figcaption>"{hand.label}: comes out {way_out(hand).name}"</figcaption>
        </figure>
      }
    </div>
    <p>
      "Picture the horn standing on either end. If its stripes climb to the right, it's right-handed, "
      "like an ordinary screw. Turning it end for end never changes that."
    </p>
  </section>
}

view FarWall() {
  <section>
    <h3>"2. You see the far wall"</h3>
    <div class="pair">
      <figure>
        <canvas
          class="hole"
          width={cutaway.width}
          height={cutaway.height}
          on.mount={await easel.watch(element, draw_hole)}
        ></canvas>
        <figcaption>"a right-handed hole"</figcaption>
      </figure>
      <figure>
        <Tile horn={sample} pose={Pose {}} pearl={pearls[1]}/>
        <figcaption>"the horn that made it"</figcaption>
      </figure>
    </div>
    <p>
      "The cutaway shows the back of the spiral, and a horn shows you its front. So the grooves lean "
      <strong>"the opposite way"</strong>
      " from the matching horn's stripes, which follow the dots."
    </p>
  </section>
}

view Counting() {
  <section>
    <h3>"3. Count from gold to gold"</h3>
    <div class="pair">
      for horn in [
        Horn { ..sample, ridges: 2, spacing: :close },
        Horn { ..sample, ridges: 4, spacing: :wide },
      ]
          key horn.ridges {
        <figure>
          <Tile horn={horn} pose={Pose { heading: 90.0 }} pearl={pearls[horn.ridges]}/>
          <figcaption>"{horn.ridges} ridges, {horn.spacing.name} spacing"</figcaption>
        </figure>
      }
    </div>
    <p>
      "One ridge of every horn is gold, and it left its gold in the hole. More ridges, or wider "
      "spacing, make the stripes steeper. All the horns are the same length."
    </p>
  </section>
}

fn draw_hole(canvas: Easel) {
  pen = cutaway.pen_for(canvas) else return

  // This brings the hole to the middle, where the styles crop the picture to a square.
  pen.translate(cutaway.middle, 0)
  pen.scale(0.72, 0.72)
  pen.translate(-60, 0)
  cutaway.draw_hole(pen, sample)
  cutaway.trace_groove(pen, sample)
}
