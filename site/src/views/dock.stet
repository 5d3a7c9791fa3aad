// The dock is under the thumb, and has the verdict, the two picked dies and the buttons.
import icons { Icon }
import ../rules/dies { Side }
import ../rules/findings { Finding, Headline }
import ../state/cabinet
import ../state/hand
import ../state/sheets
import ./die_art { DieArt }
import ./duplicates { DuplicateNotes }
import ./legend { Legend }
import ./more_menu { MoreMenu }

pub view Dock() {
  <section
    class="dock"
    aria-label="The coin in your hand"
    tabindex="-1"
    data-headline={hand.finding?.headline.name}
  >
    <Legend class="large-screen-only"/>
    <StorageWarning/>
    <div class="reading" role="status">
      if hand.finding is some(finding) { <VerdictBanner finding={finding}/> } else { <Prompt/> }
    </div>
    <div class="pair">
      for side in Side.all { <Slot side={side}/> }
    </div>
    <div class="pair">
      if hand.trial.is_empty() {
        <button on.click={sheets.open(:coins)}><Icon name={icons.coins}/>"My coins"</button>
        <MoreMenu/>
      } else {
        <button on.click={hand.dismiss()}><Icon name={icons.x}/>"Dismiss"</button>
        <button class="primary" disabled={hand.finding is none} on.click={hand.keep()}>
          <Icon name={icons.check}/>"Keep coin"
        </button>
      }
    </div>
  </section>
}

view StorageWarning() {
  if cabinet.has_failed_to_save {
    <p class="problem" role="alert">
      "This browser couldn't save your last change. Back up from More."
    </p>
  } else if cabinet.is_unreadable {
    <p class="problem" role="alert">
      "Your saved collection couldn't be read, so this is the sample."
    </p>
  }
}

view Prompt() {
  <p class="prompt">
    match (hand.trial.front, hand.trial.back) {
      (none, none) => "Coin in hand? Tap its two dies."
      (none, _) => "Now tap its front die."
      else => "Now tap its back die."
    }
  </p>
}

view VerdictBanner(finding: Finding) {
  <div class="verdict">
    <HeadlineIcon headline={finding.headline}/>
    <div>
      <h2>{finding.headline.label}</h2>
      if finding.headline == :duplicate {
        <DuplicateNotes finding={finding}/>
      } else {
        <p><span>{finding.detail}</span></p>
      }
    </div>
  </div>
}

pub view HeadlineIcon(headline: Headline) {
  match headline {
    :duplicate => <Icon name={icons.equal}/>
    :pairing => <Icon name={icons.sparkles}/>
    :bridge => <Icon name={icons.link}/>
  }
}

view Slot(side: Side) {
  if hand.trial.pick(side) is some(pick) {
    telltale = cabinet.owned.telltale(pick)
    <button class="slot" aria-label="Edit {telltale.name}" on.click={sheets.edit_pick(side, pick)}>
      <DieArt side={side} flaw={telltale.flaw} spot={telltale.spot}/>
      <span>
        <strong><bdi>{telltale.name}</bdi></strong>
        <small>"Edit die"</small>
      </span>
    </button>
  } else {
    <button
      class="slot vacant"
      aria-label="Find or add a {side.name} die"
      on.click={sheets.open(:find_die(side))}
    >
      <span class="blank"><Icon name={icons.plus}/></span>
      <span><strong>"{side.title} die"</strong><small>"Find or add"</small></span>
    </button>
  }
}
