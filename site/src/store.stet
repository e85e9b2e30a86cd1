// The contest that the page shows.
import ./examples { Example }

pub live contest = Example.comeback.contest()
pub live count = @contest.count()
