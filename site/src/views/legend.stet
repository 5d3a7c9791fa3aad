// What the lines mean.
import ../rules/findings { Headline }

table meaning(headline: Headline) -> Str {
  :duplicate => "A duplicate: you own this pair already"
  :pairing   => "A new pairing: one that you're missing"
  :bridge    => "A bridge: it would join two chains"
}

pub view Legend(...aside) {
  <aside aria-label="Key" ...>
    <h2>"Die Links at the Fair"</h2>
    <p>
      "Does the penny on the stall add a missing link? Tap its front and its back, and read the dashed line."
    </p>
    <ul>
      <li class="owned">"A coin that you own"</li>
      for headline in Headline.all {
        <li data-headline={headline.name}>{meaning(headline)}</li>
      }
    </ul>
  </aside>
}
