import icons { Icon }
import widgets/toasts
import widgets/tooltips
import ./views/offset_select { OffsetSelect }
import ./views/results { Results }
import ./workspace { ServerCards }

view Page() {
  <Masthead/>
  <main>
    <Servers/>
    <Results report={workspace.report}/>
  </main>
  <toasts.ToastList/>
  <tooltips.Tooltips/>
}

view Masthead() {
  <header class="masthead">
    <hgroup>
      <h1><Icon name={icons.clock_arrow_up}/>"Job Schedule Time Shifter"</h1>
      <p>
        "Paste each server's cron lines, and get one crontab for one clock, with every run checked."
      </p>
    </hgroup>
    <label>
      "New clock"
      <OffsetSelect offset={workspace.fleet.target} on.choose={workspace.set_target(value)}/>
    </label>
    <YearStepper/>
  </header>
}

view YearStepper() {
  year = workspace.year

  <div class="year" role="group" aria-labelledby="year-label">
    <span id="year-label">"Previewed year"</span>
    <div>
      <button
        class="icon"
        aria-label="Previous year"
        disabled={year == 2000}
        on.click={workspace.set_year(year - 1)}
      >
        <Icon name={icons.chevron_left}/>
      </button>
      <output>{year}</output>
      <button
        class="icon"
        aria-label="Next year"
        disabled={year == 2099}
        on.click={workspace.set_year(year + 1)}
      >
        <Icon name={icons.chevron_right}/>
      </button>
    </div>
  </div>
}

view Servers() {
  <section class="servers" aria-labelledby="servers-title" tabindex="-1">
    <header>
      <h2 id="servers-title">"Old servers"</h2>
      if workspace.fleet.servers.all(server => server.is_blank()) {
        <button class="ghost small" on.click={workspace.load_example()}>"Load the example"</button>
      } else {
        <button class="ghost small" on.click={workspace.clear_servers()}>"Clear all"</button>
      }
    </header>
    <ServerCards/>
    <button class="add" on.click={Window.focus("name-{workspace.add_server()}")}>
      <Icon name={icons.plus}/>"Add a server"
    </button>
    <p class="muted">
      "Offsets are fixed, so daylight saving isn't followed. What you paste is saved in this browser, and goes nowhere else."
    </p>
  </section>
}
