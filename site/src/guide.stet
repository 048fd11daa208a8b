// Explains the words that the rest of the page uses.

pub view Guide() {
  <section class="panel" aria-labelledby="guide">
    <h2 id="guide">"Why bells clash"</h2>
    <div class="notes">
      <p>
        <strong>"A bell is a chord. "</strong>
        "Its note is the prime. The hum is an octave below that, and above it are the tierce, the quint, the nominal, the twelfth and the top octave. The tierce is a minor third, and outlasts the note itself."
      </p>
      <p>
        <strong>"Neighbors beat. "</strong>
        "Two overtones a semitone apart clash for as long as you can hear both. Mud adds up every clash, and loud ones count the most. Try C4 with E♭4, and then with E4, which runs into the tierce."
      </p>
      <p>
        <strong>"You can't stop a bell. "</strong>
        "To clear the air, wait or strike more softly. The fountain drowns quiet high overtones, but the lowest hums ring on through it. A slow pull strikes softly and a quick one hard, and a heavy clapper needs longer to return."
      </p>
    </div>
  </section>
}
