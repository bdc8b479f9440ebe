// The form for adding a lot, or for changing one.
import icons { Icon }
import router
import ../rules/draft { Draft }
import ../rules/editing { Editing, Obstacle, Standing, Version, version_of }
import ../rules/plan { Plan }
import ../rules/queue { max_bins }
import ../rules/shed { Lot }
import ../saved
import ./forecast { Forecast }

pub view LotForm(existing: Lot?) {
  var form = Editing(version_of(existing) else Version { draft: Draft.after(saved.lots) })
  var has_tried = false

  // No other tab can change a lot that hasn't been added yet.
  live newest = version_of(existing) else @form.seen
  live is_locked = existing?.inspection is some(current) and not current.cuts.is_empty()
  live standing = @form.standing(@newest, @is_locked)
  live others = saved.lots.filter(lot => lot.id != existing?.id)

  task follow_other_tabs {
    restart on @newest, @form.has_typing()

    if not @form.has_typing() { @form = Editing(@newest) }
  }

  task protect_typing {
    run while @form.has_typing()

    await router.ask_before_leaving("Leave without saving this lot?")
  }

  fn save() {
    (name, inspection) = @form.entry.finish(@others, has_cuts: @is_locked) catch _ { return }
    id = if existing is some(lot) {
      if not saved.revise(lot, name, inspection) { return }
      lot.id
    } else {
      saved.add(name, inspection) else return
    }

    router.replace("/?lot={id}")
  }

  title = if existing is none { "New lot" } else { "Edit lot" }

  <title>"{title} · One More Potato"</title>
  <h1>{title}</h1>
  if @is_locked {
    <p class="alert">
      "Cutting has begun, so only names can change. A test isn't fair if its terms move partway "
      "through. To change them, start the lot over."
    </p>
  }
  <form on.submit={save()}>
    <BinFields entry={edit @form.entry} is_locked={@is_locked}/>
    <PlanFields entry={edit @form.entry} is_locked={@is_locked}/>
    <footer>
      if @standing != :can_save {
        <Conflict
          standing={@standing}
          on.keep={@form.keep_over(@newest)}
          on.give_up={@form = Editing(@newest)}
        />
      } else if @has_tried and @form.entry.problem(@others, has_cuts: @is_locked) is some(message) {
        <p class="alert danger" role="alert">{message}</p>
      }
      // A bad number makes the browser stop the submit, but the click still comes, even for Enter.
      <button class="primary" disabled={@standing != :can_save} on.click={@has_tried = true}>
        if existing is none { "Start cutting" } else { "Save" }
      </button>
      if existing is some(lot) {
        <a class="button" href="/?lot={lot.id}">"Cancel"</a>
      } else {
        <a class="button" href="/">"Cancel"</a>
      }
    </footer>
  </form>
}

table explain(obstacle: Obstacle) -> Str {
  :bins_moved_out => "Another tab has moved bins out of this lot"
  :other_terms    => "Another tab is cutting this lot on different terms"
}

view Conflict(standing: Standing, on.keep, on.give_up) {
  <div class="alert warning heading" role="alert">
    if standing is :cannot_save(obstacle) {
      <p>"{explain(obstacle)}, so this form can't be saved."</p>
    } else {
      <p>"Another tab has edited this lot. Saving this form would replace that edit."</p>
    }
    <div class="row">
      if standing == :must_choose {
        <button type="button" on.click={on.keep()}>"Keep my version"</button>
      }
      <button type="button" on.click={on.give_up()}>"Drop my changes"</button>
    </div>
  </div>
}

view BinFields(edit entry: Draft, is_locked: Bool) {
  <section class="panel">
    <h2>"What's in storage"</h2>
    <label>
      "Lot name"
      <input value={edit @entry.name} maxlength="60" placeholder="Field and variety"/>
    </label>
    <div class="bins" tabindex="-1">
      <div class="bin captions" aria-hidden="true"><span>"Bin"</span><span>"Tonnes"</span></div>
      for i, bin in @entry.bins {
        <div class="bin">
          <input aria-label="Name of bin {i + 1}" maxlength="24" value={edit @entry.bins[i].name}/>
          <input
            aria-label="Tonnes in bin {i + 1}"
            inputmode="decimal"
            disabled={is_locked}
            value={edit @entry.bins[i].tonnes}
          />
          <button
            type="button"
            class="ghost icon"
            aria-label="Remove bin {i + 1}"
            disabled={is_locked or @entry.bins.size == 1}
            on.click={@entry.bins.retain(other => other.id != bin.id)}
          >
            <Icon name={icons.x}/>
          </button>
        </div>
      }
    </div>
    <button
      type="button"
      disabled={is_locked or @entry.bins.size >= max_bins}
      on.click={@entry.add_bin()}
    >
      <Icon name={icons.plus}/>"Add a bin"
    </button>
    <p class="note">
      "A rough weight will do. Heavier bins give more of the samples. A lot can have up to {max_bins} bins, "
      "so enter a stack of small boxes as one."
    </p>
  </section>
}

type PlanSoFar = ready(Plan) | needs(Text)

fn plan_so_far(entry: Draft) -> PlanSoFar {
  terms = entry.plan() catch problem { return :needs(problem.message) }
  :ready(terms)
}

view PlanFields(edit entry: Draft, is_locked: Bool) {
  <section class="panel">
    <h2>"Where you draw the line"</h2>
    <fieldset disabled={is_locked} aria-label="Rates of rot">
      <label>
        "Acceptable rot (%)" <input inputmode="decimal" value={edit @entry.acceptable}/>
      </label>
      <label>
        "Unacceptable rot (%)" <input inputmode="decimal" value={edit @entry.unacceptable}/>
      </label>
    </fieldset>
    <fieldset disabled={is_locked} aria-label="Risks and limit">
      <label>
        "Risk of shipping a good lot (%)" <input inputmode="numeric" value={edit @entry.ship_risk}/>
      </label>
      <label>
        "Risk of keeping a bad lot (%)" <input inputmode="numeric" value={edit @entry.keep_risk}/>
      </label>
      <label>
        "Sample limit (potatoes)" <input inputmode="numeric" value={edit @entry.limit}/>
      </label>
    </fieldset>
    match plan_so_far(@entry) {
      :ready(terms) => <Forecast terms={terms} bin_count={@entry.bins.size}/>
      :needs(message) => <p class="alert warning">{message}</p>
    }
  </section>
}
