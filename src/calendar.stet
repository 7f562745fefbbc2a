// The planting calendar for one year, as plain text.
import printf
import time { Date, Year }
import unicode
import ./dates
import ./garden { Garden }
import ./ground { meters }
import ./patch { Patch }

type Task = plant | clear
data Job { day: Date, task: Task, patch: Patch }

// Returns the year's jobs in order of date.
fn jobs(patches: [Patch], year: Year) -> List<Job> {
  // Each patch is planted once in its first year and cleared once in its last, and that's all.
  claim every job: Job {
    result.count(each => each == job)
      == if is_due(job, year) { patches.count(each => each == job.patch) } else { 0 }
  }

  claim every i in 1..result.size { result[i - 1].day <= result[i].day }

  var due = List<Job>()
  for patch in patches {
    if patch.stay.first.year == year {
      due.push(Job { day: patch.stay.first, task: :plant, patch })
    }

    if patch.stay.last.year == year { due.push(Job { day: patch.stay.last, task: :clear, patch }) }
  }

  due.sorted_by(job => job.day)
}

spec fn is_due(job: Job, year: Year) -> Bool {
  job.day.year == year
    and job.day == if job.task is :plant { job.patch.stay.first } else { job.patch.stay.last }
}

pub fn lines(garden: Garden, year: Year) -> List<Text> {
  patches = garden.plantings.patches
  var out: List<Text> = ["Planting calendar for {year}"]
  standing = patches.filter(patch => patch.stay.first.year < year <= patch.stay.last.year)
  if not standing.is_empty() { out.append(["", "Already in the ground"]) }
  for patch in standing {
    out.push("      {patch.crop}: {patch.count_label()}, {patch.stay.label()}")
    out.push("        {place(garden, patch, year)}")
  }

  due = jobs(patches, year)
  for month in due.chunks_by(job => job.day.month) {
    out.append(["", time.month_names[month[0].day.month - 1]])
    for job in month { out.append(job_lines(garden, job)) }
  }

  out.append(totals(due.filter(job => job.task is :plant).map(job => job.patch)))
  out.map(line => printf.replace_control_chars(line))
}

pub fn text(garden: Garden, year: Year) -> Text { lines(garden, year).join("\n") + "\n" }

fn job_lines(garden: Garden, job: Job) -> List<Text> {
  patch = job.patch
  day = "{job.day.day}".pad_start(4)
  whereabouts = "        {place(garden, patch, job.day.year)}"
  if job.task is :clear { return ["{day}  Clear {patch.crop}", whereabouts] }

  count = "{patch.count_label()} ({patch.columns()} × {patch.rows()})"
  until = "until {dates.label(patch.stay.last)}"
  var out: List<Text> = [
    "{day}  Plant {patch.crop}: {count}, {patch.spacing.label()} apart, {until}",
    whereabouts,
  ]
  if garden.relatives_of(patch, none).recent_under(patch.area) is some(other) {
    out.push("        ! Too soon after {other.crop}, here until {dates.label(other.stay.last)}")
  }

  out
}

// Says where to measure from, by the beds as they are in the calendar's year.
fn place(garden: Garden, patch: Patch, year: Year) -> Text {
  area = patch.area
  bed = garden.beds.around(area, year)
    else return "Outside the beds: {area.size_label()} at {meters(area.left)}, {meters(area.top)} m"

  (across, down) = (meters(area.left - bed.area.left), meters(area.top - bed.area.top))
  "{bed.name}: {area.size_label()}, {across} m from the left and {down} m from the top"
}

fn totals(planted: [Patch]) -> List<Text> {
  if planted.is_empty() { return ["", "Nothing is planted this year."] }
  var by_crop = Map<Text, (Text, Int)>()
  for patch in planted.sorted_by(patch => unicode.name_key(patch.crop)) {
    by_crop.get_or_insert(unicode.name_key(patch.crop), (patch.crop, 0)).1 += patch.count()
  }

  var out: List<Text> = ["", "Plants to raise or buy"]
  for _, (crop, count) in by_crop { out.push("{count.with_commas().pad_start(8)}  {crop}") }
  out.push("{planted.sum(patch => patch.count()).with_commas().pad_start(8)}  in all")
  out
}
