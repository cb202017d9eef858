pub view Assumptions() {
  <section class="assumptions">
    <h2>"How it counts"</h2>
    <ul>
      <li>"A card can be reused only when all of its copies have been made and checked."</li>
      <li>"Every card that's used comes out of its camera that evening, even if it isn't full."</li>
      <li>
        "One card is backed up at a time, oldest day first and then in camera order. Swapping cards takes no time."
      </li>
      <li>"A copy goes at the speed of the reader or the drive, whichever is slower."</li>
      <li>
        "A usual night's work is limited to the generator's hours or the hours in camp, whichever is less."
      </li>
      <li>"A stretch's own hours can pass the hours in camp only on a day with no filming."</li>
      <li>
        "Night 8 follows day 8. Where stretches overlap, no filming wins, and so do the fewest hours."
      </li>
      <li>"An extraordinary day doesn't shorten its night."</li>
      <li>
        "Work that a night has no time to finish goes on the next night from where it stopped."
      </li>
      <li>
        "Slow motion counts the minutes that the camera runs, and not how long the clip plays."
      </li>
      <li>
        "Each copy has its own set of drives, and a card's footage may span two drives of a set."
      </li>
      <li>
        "Your drives are shared equally among the copies, and the backing up stops at the first card that they can't hold."
      </li>
      <li>
        "A gigabyte is 1,000 MB. Enter what a card really holds, and speeds that you've measured."
      </li>
    </ul>
  </section>
}
