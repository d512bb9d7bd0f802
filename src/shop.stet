// The things in a turning shop. Each range is part of a type, so it's checked where a value is read
// from a request or from the disk.

pub const max_name_size = 32
pub const max_positions = 100
pub const max_materials = 100

pub type Name = Text where is_name(it)
pub type LatheName = Name
pub type JobName = Name
pub type Material = Name
pub type Tool = Name
pub type Reason = Name

// A name can't begin with a sign, since "-" is how the protocol writes "none".
fn is_name(text: Str) -> Bool {
  1 <= text.size <= max_name_size
    and (text[0].is_letter() or text[0].is_digit())
    and text.bytes.all(c => c is 'A'..='Z' | '0'..='9' | '-' | '_' | '.' | '/')
}

pub type Millimeters = Decimal(4)
pub type Diameter = Millimeters where it > 0
pub type Positions = Int where 1 <= it <= max_positions

pub data Lathe { positions: Positions, max_diameter: Diameter, materials: Set<Material> }

// What a job asks of a lathe.
pub data Needs { diameter: Diameter, material: Material, tools: Set<Tool> }

pub fn Lathe.fits(self, needs: Needs) -> Bool {
  needs.diameter <= @max_diameter
    and needs.tools.size <= @positions
    and @materials.has(needs.material)
}

pub type Status = queued | assigned(LatheName) | done(LatheName)

pub data Job {
  needs: Frozen<Needs>,  // Copies of a job share this, so a copy of the whole queue is small.
  arrival: Int,          // An older job has a lower number.
  skip_limit: Size,
  skips: Size = 0,  // How often it has been passed over for a younger job.
  status: Status = :queued,

  // The number of its latest assignment. It's 0 if there's none, or if that was made before
  // assignments had numbers.
  assignment: Size = 0,

  hold: Reason? = none,  // why a planner has set it aside
  declines: Map<LatheName, Reason> = Map(),
  is_rushed: Bool = false,
} where skips <= skip_limit

// A job that's due may not be passed over again.
pub fn Job.is_due(self) -> Bool { @skips == @skip_limit }

// Which of a job's assignments a DONE, RETURN or DECLINE means.
pub data AssignmentRef {
  lathe: LatheName?,  // the sender's, or none for a planner
  number: Size?,      // none if the request gave no number
}

// A planner may act for any lathe, and a terminal only for its own.
pub fn AssignmentRef.acts_for(self, lathe: LatheName) -> Bool { @lathe is none or @lathe == lathe }

// Whether the job is assigned, and this means that assignment. Only a terminal can mean one without
// its number.
pub fn AssignmentRef.matches(self, job: Job) -> Bool {
  :assigned(owner) = job.status else return false
  number = @number else return @lathe == owner
  number == job.assignment and @acts_for(owner)
}
