// How the page hears from the world. The frame loop's Reporter sends each report, and the views
// follow these values.
import gpu
import ./news { Report, SheetId }
import ./ruling { Ruling }
import ./saved_bests
import ./session
import ./tally { Count }
import ./trial { Trial }
import ./world { World }

pub live stroke_status = session.news.stroke_status
pub live tally = session.news.tally
pub live ration = session.news.ration
pub live miss = session.news.miss
pub live rings_left = session.news.rings_left
pub live verdict = session.news.verdict

// The GPU counts the cells this often, by the world's clock.
const seconds_between_counts = 0.5

pub type Reporter { sheet: SheetId, next_count_at: F64 = 0.0 }

// It reports on the sheet that's on the bench now.
pub fn Reporter.new() -> Reporter { Reporter { sheet: session.sheet } }

pub fn Reporter.send(self, report: Report) { session.hear(report, @sheet) }

// Says how things stand at the end of a frame.
pub fn Reporter.report_on(edit self, edit world: World) {
  if world.time >= @next_count_at {
    await @start_counts(edit world)
    @next_count_at = world.time + seconds_between_counts
  }

  @send(:viewer(world.stroke_status, world.viewer.ration, world.viewer.miss))
  if world.plan is :trial(trial) and world.referee is some(referee) {
    read_ruling(referee.ruling, trial, @sheet)
  }
}

fn Reporter.start_counts(self, edit world: World) {
  // The world's own check holds up the frame, so it's only made when a count has given cause.
  if session.news.was_stroke_used { await world.check_stroke() }
  read_tally(Count(world), @sheet)
  if world.plan is :trial(_) { read_stroke_use(world.sheet.count_used(), @sheet) }
}

// ## Reading from the GPU
// The frames go on while these wait. Each waits only for its own sheet's last read, since one that
// was made of a lost GPU never comes back.

action read_tally(count: Count, sheet: SheetId) {
  skip if running for sheet

  counted = await count.read()
  session.hear(:tally(counted), sheet)
}

action read_stroke_use(used_cells: gpu.Value<u32>, sheet: SheetId) {
  skip if running for sheet

  is_used = await used_cells.read() > 0
  session.hear(:stroke_use(is_used), sheet)
}

action read_ruling(ruling: gpu.Buffer<Ruling>, trial: Trial, sheet: SheetId) {
  skip if running for sheet

  heard = (await ruling.read())[0]

  // A win counts toward the best even if its sheet has gone by the time that it's heard of.
  is_new = @verdict is none or sheet != session.sheet
  session.hear(:ruling(heard), sheet)
  if is_new and heard.verdict is some(:won(score)) { saved_bests.note_win(trial, score) }
}
