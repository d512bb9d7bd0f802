// Decides which job a lathe gets.
import ./shop { Job, Lathe, Tool }

// Returns a place in the queue, which is oldest first.
pub fn choose(queue: [Job], lathe: Lathe, mounted: Set<Tool>) -> Int? {
  var candidates = List<Int>()
  for at, job in queue {
    if lathe.fits(job.needs) { candidates.push(at) }
  }

  candidates.min_by(at => queue[at].needs.tools.count(tool => not mounted.has(tool)))
}
