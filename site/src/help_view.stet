// How to play, in a dialog.
import widgets/dialog

pub view Help(on.close) {
  <dialog.Dialog class="help on-paper" aria-label="How to play" on.close={on.close()}>
    // Otherwise the focus would start at the button, and scroll to it.
    <h2 tabindex="-1" autofocus>"How to tell a dream"</h2>
    <ul>
      <li>
        <strong>"Say one thing at a time. "</strong>
        "You can choose any fragment that has a thread to something you’ve told. Those are lit up. "
        "Point at one, or tap it once, to see what it would cost. "
        "Tab goes through them, and the arrow keys go through the whole dream."
      </li>
      <li>
        <strong>"The rest is fading. "</strong>
        "A sentence saves its fragment, and gives up to two dashes to the ring of each one that it "
        "has a thread to. Every other ring loses a dash. When a ring is empty, that fragment is "
        "gone for good."
      </li>
      <li>
        <strong>"She wants to help. "</strong>
        "When you come to a gap, she guesses what was in it. Agreeing takes a sentence, bridges the "
        "gap and opens new paths. Not everything that you find along them is yours."
      </li>
      <li>
        <strong>"Shut your eyes for a moment. "</strong>
        "Once in a telling, after you’ve chosen a sentence, “Shut your eyes” gives a dash back to "
        "each ring that lost one to your latest sentence. It takes no sentence, and her guess can "
        "wait. What’s gone stays gone."
      </li>
      <li>
        <strong>"The coffee lasts twelve sentences. "</strong>
        "Save what you can, and try to reach the heart, which is the part that mattered."
      </li>
      <li>
        <strong>"In a week, she gets into your sleep. "</strong>
        "A week is five mornings, Monday to Friday. Each detail of hers that you tell comes back in "
        "the next dream, looking like one of yours, but it never counts as saved. Save the heart, "
        "and every ring in the next dream has one more dash. Going back to sleep closes a morning "
        "for good, though you can reread it in the diary."
      </li>
    </ul>
    <button class="primary" on.click={on.close()}>"Back to breakfast"</button>
  </dialog.Dialog>
}
