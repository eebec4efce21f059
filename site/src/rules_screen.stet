// How to play.
import ./layout { Shell }
import ./practice { Practice }

view RulesScreen() at "/how-to-play" in Shell {
  <title>"How to play"</title>
  <main class="flow">
    <h1>"How to play"</h1>
    <Primer/>
  </main>
}

pub view Primer() {
  <div class="primer">
    <ol class="steps">
      <Step title="The host spills the tray">
        "Each of you picks up two cards from an old calculation, and only you can read yours. Everyone knows the starting number, and the answer that the deck used to give."
      </Step>
      <Step title="Take turns to move a card">
        "Slide one of your own cards anywhere in the face-down stack, or leave it as it is. The machine reads from the top down."
      </Step>
      <Step title="Spend your five runs wisely">
        "On your turn you may run the stack. Everyone sees the result, and each of you sees the numbers that entered your own cards."
      </Step>
      <Step title="Help each other">
        "Flag a card that wants to go earlier or later, drop hints in the table talk, and pencil notes on the backs of the others' cards."
      </Step>
      <Step title="Let your worksheet do the sums">
        "On anyone's turn, pick a guess for each card that isn't yours. Your private worksheet works the runs through by your guesses, and says whether each one fits, doesn't fit or needs more guesses. Wrong guesses can fit too."
      </Step>
      <Step title="Look ahead">
        "The stack shows what it would give by your guesses, and in your scratch order you can try moving anyone's card. Neither spends a run, or wins. When the round ends, you'll see which guesses were right."
      </Step>
      <Step title="Win together">
        "Every deal has an order that works. Any run that gives the exact answer wins, even if it isn't the original order. If the fifth run misses, you all lose."
      </Step>
    </ol>
    <Practice/>
  </div>
}

view Step(title: Str, children: view()) { <li><h2>{title}</h2><p>children()</p></li> }
