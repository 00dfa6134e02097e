// The dialog that says why a change was refused, and offers ways to make it after all.
import icons { Icon }
import widgets/dialog
import ./chain { Chain, Label }
import ./citing
import ./dig
import ./evidence { Step }
import ./phasing { Refusal }
import ./reason_dialog { ReasonDialog }
import ./record { Entry }
import ./remedies { Remedy, suggest }
import ./ring { Ring }
import ./sifting
import ./wording

pub view ObjectionDialog() {
  if dig.refusal is some(refusal) {
    <Objection key={refusal.contradiction} refusal={refusal}/>
  }
}

view Objection(refusal: Refusal) {
  var doubted: Entry? = none
  live found = wording.as_told(refusal, dig.grouping)
  live is_one_deposit = @found.first == @found.second
  live circle = if @is_one_deposit { @found.before } else { @found.before + @found.after }
  live new_entries = citing.new_entries(@circle, dig.known_record)
  live offers = suggest(refusal) catch _ { panic("a remedy keeps the outline in shape") }

  <dialog.Dialog class="objection" aria-label="Contradiction" on.close={dig.dismiss_refusal()}>
    <div class="grounds">
      <p class="caption">"Refused: time would run in a circle"</p>
      <h2 tabindex="-1" autofocus>{wording.headline(refusal.grouping, @found)}</h2>
      if dig.origin == :other_site {
        <p class="entries">
          "These entries and their numbers are the saved copy's, not this site's."
        </p>
      } else if not @new_entries.is_empty() {
        <ul class="entries" aria-label="New entries">
          for entry in @new_entries key entry {
            <li><Label entry={entry} known={dig.known_record}/> " {wording.statement(entry)}"</li>
          }
        </ul>
      }
      <Pending refusal={refusal}/>
      <div class="case">
        <Ring grouping={refusal.grouping} circle={@circle} known={dig.known_record}/>
        if @is_one_deposit {
          <Side
            class="before"
            title="The two dates"
            refusal={refusal}
            steps={@found.before}
            on.doubt={@doubted = value}
          />
          <p>{wording.reuse_hint}</p>
        } else {
          <Side
            class="before"
            title="Before, because"
            refusal={refusal}
            steps={@found.before}
            on.doubt={@doubted = value}
          />
          <Side
            class="after"
            title="Yet after, because"
            refusal={refusal}
            steps={@found.after}
            on.doubt={@doubted = value}
          />
        }
      </div>
    </div>
    <div class="choices">
      if @offers.is_empty() and dig.origin == :lists {
        <ImportOffer refusal={refusal}/>
      } else if @offers.is_empty() {
        <p class="alert">
          "These records contradict each other however they're grouped. Check them against the site's sheets, and "
          if dig.origin.may_set_aside {
            "set aside the one that's doubtful."
          } else {
            "remove or correct the one that's wrong."
          }
        </p>
      } else {
        <h3>"To make the change without the circle"</h3>
      }
      for i, remedy in @offers key i {
        <Offer refusal={refusal} remedy={remedy} is_best={i == 0}/>
      }
    </div>
    <footer><button on.click={dig.dismiss_refusal()}>"Leave things as they were"</button></footer>
  </dialog.Dialog>
  if @doubted is some(entry) {
    <RetryQuestion entry={entry} on.close={@doubted = none}/>
  }
}

pub view RetryQuestion(entry: Entry, on.close) {
  <ReasonDialog
    entry={entry}
    known={dig.known_record}
    title="Try again without this entry"
    on.save={dig.retry_without(entry, value)}
    on.close={on.close()}
  />
}

// What the change has come to set aside so far. No table shows that yet.
view Pending(refusal: Refusal) {
  live entries =
    refusal.record.entries_aside().filter(entry => dig.known_record.reason_for(entry) is none)

  if not @entries.is_empty() {
    <p class="pending">{wording.pending_sentence(@entries, dig.known_record)}</p>
  }
}

view Side(title: Str, refusal: Refusal, steps: [Step], on.doubt: Entry, ...section) {
  <section ...>
    <h3>{title}</h3>
    <Chain
      record={refusal.record}
      grouping={refusal.grouping}
      steps={steps}
      known={dig.known_record}
    >
      view beside(entry) {
        if dig.origin.may_set_aside {
          <button
            class="small doubt"
            aria-label="Set aside {wording.mention(entry, dig.known_record)}"
            on.click={on.doubt(entry)}
          >
            "Set aside"
          </button>
        }
      }
    </Chain>
  </section>
}

pub view ImportOffer(refusal: Refusal) {
  live count = sifting.contradicted(refusal.record, dig.record).size

  <div class="offer">
    <div>
      <p>
        "No grouping can mend this. The lists can go in with {@count.with_noun("row", "rows")} set aside, for contradicting what comes before. The row that closes a circle needn't be the wrong one."
      </p>
    </div>
    <button class="primary" on.click={dig.sift()}>"Import, and set aside {@count}"</button>
  </div>
}

view Offer(refusal: Refusal, remedy: Remedy, is_best: Bool) {
  <div class="offer">
    <div>
      match remedy.plan {
        :split(cuts) => for i, sentence in wording.split_sentences(
          refusal.grouping, remedy.outcome, cuts,
        )
            key i {
          <p>{sentence}</p>
        }
        :join(host, others) => <p>{wording.join_sentence(refusal.grouping, host, others)}</p>
      }
    </div>
    <button class.primary={is_best} on.click={dig.resolve(remedy.outcome.grouping)}>
      <Icon name={if remedy.plan is :split(_) { icons.scissors } else { icons.merge }}/>
      {wording.plan_title(refusal.grouping, remedy.plan)}
    </button>
  </div>
}
