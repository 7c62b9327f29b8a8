// Every limit on how long the search goes on, and so on how long anyone waits. None is a time, as a
// clock would make the answer depend on the machine. Changing one can change sheets and refusals.
//
// `work` always counts tests of one dancer's step, and 20 million take a few seconds. Casting tests
// no steps, so it counts the cells of its tables instead.
//
// Each limit is looked at between pieces of work, so the piece that crosses it is finished. They're
// in order from the innermost loop outward.

// One try at laying out paths (paths.stet)

// How many rounds of pushing to try, before allowing more bends.
pub const max_pushing_rounds = 1000

// A thousand dancers who all cross need most of this.
pub const max_try_work = 50_000_000

// Until paths may bend on every count, pushing gets one part in this many of the work that's left.
// A few bends are seldom enough for a crowd, so most is kept for the end.
pub const early_share = 8

// Other spots for one transition (transition.stet)

// If the first way of sharing out the spots has no safe paths, up to this many more are tried.
pub const max_retries = 150

// No retry begins once the tries so far have done this much. One long try can be enough for that.
pub const max_work_to_retry = 20_000_000

// Leashes for one transition (detours.stet)

// Each leash gets this much for every step on the sheets, so a hopeless one is soon given up.
pub const leash_work_per_step = 300

// All the leashes together get this much.
pub const max_leash_work = 10_000_000

// Sharing out the spots of several formations (casting.stet)

// How many rounds of trading to try, each time that a casting is made or changed.
pub const max_trading_rounds = 1000

// This is for all of a casting's trades, and takes a few seconds.
pub const max_trading_cells = 400_000_000

// Returns what one trade counts for. Its tables have a cell for each dancer and route, and filling
// one looks at each formation in the stretch. Pairing may then go over them once for each dancer,
// but mostly stops far sooner, so an eighth of that is an estimate. The 100 stands for setting up,
// which is most of a trade among a few dancers.
pub fn cells_of_trade(dancers: Size, formations: Int) -> Int {
  dancers * dancers * (formations + dancers / 8) + 100
}

// The whole show (planner.stet)

// If the first casting has no safe paths, up to this many more are tried.
pub const max_recasts = 150

// No recast begins once following the castings so far has done this much, in all their transitions.
pub const max_work_to_recast = 60_000_000

// Starting over may look ahead from the start for each formation, so its time grows with the square
// of the spots in the show. With this many, that's about a second.
pub const max_spots_to_start_over = 1000
