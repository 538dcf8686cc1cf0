// How the page gets its answers, and what it leaves out.
import widgets/dialog
import widgets/shortcuts
import ../state/commands

pub view Help(on.close) {
  <dialog.Dialog class="help" aria-label="How it works" on.close={on.close()}>
    <h2 tabindex="-1" autofocus>"How it works"</h2>
    <p>
      "A bund is a low wall that catches a leak. Any ground that walls close off is a compartment, "
      "and its room is the space up to its lowest wall, less the tanks, plinths and pumps in it. "
      "A plinth or a pump that closes off part of a floor holds liquid back up to its top, as a divider "
      "would, and a leak on top of it takes the worse side. It never counts as an outer wall."
    </p>
    <ol>
      <li>"A tank splits at its base, and drains until it's level with the spill around it."</li>
      <li>"Its compartment fills, and any excess goes over the lowest wall into the next."</li>
      <li>"If two walls are equally low, the spill is taken to go the worse way."</li>
      <li>
        "Every tank is tried, one at a time. The worst loses the most, or has the least to spare."
      </li>
    </ol>
    <p>
      "The ground is taken to be level and sealed, and the walls to stay up. The verdict allows "
      "nothing for rain, firefighting water, foam or the surge from a sudden burst, so a real wall "
      "needs a margin above its height."
    </p>
    <p>
      "The design check adds that margin, by the four figures that you give it and nothing else. Each "
      "tank's test leak is a share of what it holds when it's full, or of all its bund's tanks that "
      "are no larger, whichever is more. That has to fit, with the rain on every compartment that it "
      "gets to, when each way out is lower by the freeboard. A bund that stands clear inside another "
      "is checked by itself."
    </p>
    <p>
      "A tank that you tick as out of service is crossed out on the plan. It has no test leak and adds "
      "nothing to the share of all tanks, but it still takes up room. If it isn't empty, a bund that's "
      "checked has to hold what's in it, and the check fails if it would lose a liter, wherever it stands."
    </p>
    <h3>"Keys"</h3>
    <shortcuts.Sheet commands={commands.commands}/>
    <footer><button class="primary" on.click={on.close()}>"Close"</button></footer>
  </dialog.Dialog>
}
