// The page's state, and the fields that are tied to it.
import storage
import time
import widgets/toasts
import ./rules/clock { Offset, Year }
import ./rules/example { example }
import ./rules/fleet { Fleet }
import ./rules/memo { Memo }
import ./rules/report { ShiftedJob, report_on }
import ./rules/undo { Removal, Undos }
import ./views/server_card { ServerCard }

live saved = storage.slot("fleet", example, on.outside_change: reload())
live saved_fleet = @saved.value.with_ranks()

pub var fleet: Fleet = @saved_fleet
var current_year: Year = year_now()
pub var year: Year = @fleet.opening_year(@current_year)

var memo = Memo.of([])
var undos = Undos()

pub live report = report_on(@fleet, @year, @current_year, @memo)

task remember {
  restart on @fleet, @year, @current_year

  @memo = Memo.of(@report.jobs().map(job => job.conversion), joins: @report.groups.joins())
}

task save {
  restart on @fleet

  if @fleet != @saved_fleet { @saved.set(@fleet) }
}

// The page may be left open over New Year. It looks on each hour, and doesn't wait out the year,
// since a timer stops while the computer sleeps.
task follow_calendar {
  loop {
    await sleep(Duration.from_ms(1h.ms() - Clock.now().ms().floor_mod(1h.ms())))
    @current_year = year_now()
  }
}

fn year_now() -> Year { time.date(Clock.now()).year.clamp(2000, 2099) }

// Takes what another tab has saved. Its year is only followed if it's newly chosen, since an older
// choice may have lapsed.
fn reload() {
  if @saved_fleet.chosen_year is some(chosen) and @fleet.chosen_year != chosen { @year = chosen }
  @fleet = @saved_fleet
}

pub fn set_target(offset: Offset) { @fleet.target = offset }

pub fn set_year(year: Int) {
  if Year.of(year) is some(valid) { (@year, @fleet.chosen_year) = (valid, valid) }
}

pub fn add_server() -> Int { @fleet.add_server() }

fn remove_server(id: Int) {
  removal = undo.remove(edit @fleet, id) else return
  offer_undo("Removed {removal.servers[0].title()}", removal)
}

pub fn clear_servers() {
  removal = undo.clear_all(edit @fleet)
  Window.focus("name-{@fleet.servers[0].id}")
  offer_undo("Cleared all servers", removal)
}

// Undo puts back just what was removed, so that it keeps whatever has been typed since.
action offer_undo(notice: Text, removal: Removal) {
  overlap if running

  ticket = @undos.offer(removal)
  is_pressed = await toasts.show_with_button(notice, "Undo")
  @undos.settle(ticket, is_pressed, edit @fleet)
}

pub fn load_example() { @fleet.fill_with(example.servers) }

pub fn set_fitted(job: ShiftedJob, is_fitted: Bool) {
  @fleet.set_fitted(job.origin.server_id, job.source, is_fitted)
}

pub fn set_joining(is_on: Bool) { @fleet.is_joining = is_on }

pub fn set_run_once(job: ShiftedJob, is_on: Bool) { @fleet.set_run_once(job.pasted.command, is_on) }

pub fn set_describing(is_on: Bool) { @fleet.is_describing = is_on }

pub view ServerCards() {
  for i, section in @report.sections {
    <ServerCard
      server={edit @fleet.servers[i]}
      skipped={section.skipped()}
      on.remove={remove_server(section.id)}
    />
  }
}
