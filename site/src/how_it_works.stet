// The three steps from a complaint to a warning.
pub view HowItWorks() {
  <ol class="steps">
    <li>
      <strong>"You file, and it's sealed."</strong>
      "No member can see it or count it, and nor can the secretary."
    </li>
    <li>
      <strong>"Two more owners say the same."</strong>
      "It has to be the same broker and heading, and all three of you have to file within six months. Then you three and the secretary see each other's accounts. An owner who joins later waits for the secretary to let them in."
    </li>
    <li>
      <strong>"The union warns everyone."</strong>
      "The secretary can publish a warning, without your names."
    </li>
  </ol>
}
