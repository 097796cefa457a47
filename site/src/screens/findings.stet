// The first screen: what needs attention, and the recent rentals on a calendar.
import icons { Icon }
import locale
import widgets/tabs
import ../books
import ../calendar
import ../exports
import ../parts/stamps { Mark, Stamp, Tag, Tone }
import ../parts/timeline { Timeline }
import ../report { WordedFinding, Topic }
import ../rules/follow_ups { Status, latest }
import ../rules/records { RentalId }
import ../rules/span { Span }
import ../wording
import ./follow_up_form { FollowUpForm }
import ./layout { Layout }
import ./welcome { Welcome }

const cards_at_first = 9
const max_lanes = 20

pub view Findings() at "/" in Layout {
  <title>"Findings · Decoy Register"</title>
  if books.register.rentals.is_empty() { <Welcome/> } else { <Overview/> }
}

view Overview() {
  <header>
    <hgroup>
      <h1>"Findings"</h1>
      <p>"What the decoys' mail shows, as of {locale.date(calendar.today, :long)}."</p>
    </hgroup>
    <div class="row">
      <button class="ghost wide-only" on.click={Window.print()}>
        <Icon name={icons.printer}/>"Print"
      </button>
      <button class="ghost" on.click={Files.download(exports.findings_file())}>
        <Icon name={icons.download}/>"Download"
      </button>
      <a class="button primary" href="/log"><Icon name={icons.mail_plus}/>"Log a piece"</a>
    </div>
  </header>
  <Report/>
  <Calendar/>
}

view Report() {
  var status = Status.open

  <tabs.Tabs
    id="statuses"
    class="statuses"
    aria-label="Status"
    items={Status.all}
    selected={@status}
    on.select={@status = value}
  >
    view label(each) {
      "{each.label} {report.findings.count(worded => worded.status == each)}"
    }
  </tabs.Tabs>
  <tabs.Panel id="statuses" class="stack"><Cards status={@status}/></tabs.Panel>
}

table when_empty(status: Status) -> Str {
  :open    => "Nothing needs attention."
  :waiting => "Nothing is waiting for a reply."
  :settled => "Nothing is settled."
}

view Cards(status: Status) {
  var topic: Topic? = none
  var shows_all = false
  var following: WordedFinding? = none
  live of_status = report.findings.filter(worded => worded.status == status)
  live listed = @of_status.filter(worded => @topic is none or @topic == worded.topic)
  live shown = if @shows_all { @listed.size } else { min(@listed.size, cards_at_first) }

  <div class="topics" role="group" aria-label="Show only">
    for each in Topic.all {
      count = @of_status.count(worded => worded.topic == each)
      <button
        class="plain sheet"
        data-tone={if count == 0 { Tone.quiet } else { each.tone }}
        aria-pressed={@topic == each}
        on.click={@topic = if @topic == each { none } else { each }}
      >
        <b>"{count}"</b>
        <span class="two-lines"><span>{each.label}</span><small>{each.hint}</small></span>
      </button>
    }
  </div>
  if @listed.is_empty() {
    <p class="sheet all-clear">
      <Icon name={icons.circle_check}/>
      if @topic is none { {when_empty(status)} } else { "There's nothing of this kind." }
    </p>
  } else {
    <ul class="cards">
      for position, worded in @listed key position {
        <Card worded={worded} is_folded={position >= @shown} on.follow_up={@following = worded}/>
      }
    </ul>
  }
  if @shown < @listed.size {
    <div><button class="more" on.click={@shows_all = true}>"Show all {@listed.size}"</button></div>
  }
  if @following is some(worded) {
    <FollowUpForm worded={worded} on.close={@following = none}/>
  }
}

// One that's folded away is still printed, since paper has no button to show it.
view Card(worded: WordedFinding, is_folded: Bool, on.follow_up) {
  <li class="sheet finding" class.folded={is_folded}>
    <div class="top">
      <Stamp mark={worded.mark}/><small>{locale.date(worded.finding.date)}</small>
    </div>
    <h2><a href={worded.address}>{worded.headline}</a></h2>
    <p>{worded.detail}</p>
    <div class="foot">
      <small>{worded.list}</small>
      <button
        class="small"
        aria-label="Follow up: {worded.mark.label}, {worded.headline}, {locale.date(worded.finding.date)}"
        on.click={on.follow_up()}
      >
        "Follow up"
      </button>
    </div>
    if latest(worded.finding.history)?.follow_up is some(last) {
      <div class="latest">
        <b>"{wording.step(last.step)} on {locale.date(last.date)}"</b>
        if worded.status == :open { <Tag mark={Mark { label: "No reply", tone: :warning }}/> }
        if not last.note.is_empty() { <span class="note">{last.note}</span> }
      </div>
    }
  </li>
}

view Calendar() {
  live window = span.around(calendar.today, 365, 120)
  live current = books.register.current_ids()
  live in_window = @current.filter(id => span_of(id).within(@window) is not none)
  live rentals = @in_window[max(0, @in_window.size - max_lanes)..].reversed()

  if span.covering(@rentals.map(id => span_of(id)), calendar.today).within(@window) is some(shown)
      and not @rentals.is_empty() {
    <section>
      <hgroup>
        <h2>"Recent rentals"</h2>
        <p>
          "Each bar is a rental's term."
          if @rentals.size < @current.size {
            " " <a href="/rentals">"See all {@current.size}"</a>
          }
        </p>
      </hgroup>
      <div class="sheet"><Timeline rentals={@rentals} shown={shown}/></div>
    </section>
  }
}

fn span_of(id: RentalId) -> Span {
  span.of_rental(books.register.rentals[id].agreement, books.review.accounts[id])
}
