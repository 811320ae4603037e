// What there is to play: one of the loads, or the night shift.
import ./drum { Drum }
import ./laundry { Place }
import ./loads { Load }
import ./rules
import ./shift { Stage }
import ./tally { Goal }
import ./tumbler { Tumbler }

pub type Job = load(Load) | shift

// These are in the order of the board.
pub const jobs: List<Job> = Load.all.map(load => Job.load(load)) + [Job.shift]

pub fn Job.next(self) -> Job? { jobs.get(try jobs.find(self) + 1) }

pub fn Job.title(self) -> Str {
  match self {
    :load(load) => load.title
    :shift => "Night shift"
  }
}

// What the timer starts at.
pub fn Job.seconds(self) -> Int {
  match self {
    :load(load) => load.seconds
    :shift => shift.starting_seconds
  }
}

// The most play that there can be, however much time is won.
pub fn Job.limit_seconds(self) -> Int? {
  if self == :shift { shift.longest_seconds } else { none }
}

// The most that are ever in play together.
pub fn Job.most_pairs(self) -> Int {
  match self {
    :load(load) => load.pairs
    :shift => Stage.sixth.pairs
  }
}

pub fn Job.most_stars(self) -> Int {
  match self {
    :load(_) => Goal.all.size
    :shift => shift.star_pairs.size
  }
}

pub fn Job.lay_out(self, seed: Int) -> Tumbler {
  claim result.in_flight is none and result.drum.ticks_turning == 0
  claim every sock in result.cloths { sock.ticks_aloft == 0 }
  claim every id, sock in result.laundry.socks {
    sock.place == @starting_place(id) and rules.is_alone(result.laundry, id)
  }

  claim if self is :load(load) {
    identical(result.laundry, load.deal(seed))
      and identical(result.drum, Drum { paddles: load.paddles, speed: load.speed })
  } else {
    result.cloths.size == 2 * Stage.first.pairs
      and shift.has_no_lookalikes(result.laundry)
      and identical(result.drum, Drum { paddles: shift.paddles, speed: Stage.first.speed() })
  }

  match self {
    :load(load) => Tumbler(load.deal(seed), Drum { paddles: load.paddles, speed: load.speed })
    :shift => shift.lay_out(seed)
  }
}

pub spec fn Job.starting_place(self, id: Int) -> Place {
  match self {
    :load(load) => load.starting_place(id)
    :shift => if id % 2 == 0 { :drum } else { :basket }
  }
}

expect Job.load(:warm_up).next() == Job.load(:gym_bag)
expect Job.load(:lost_and_found).next() == Job.shift
expect Job.shift.next() is none
expect jobs.all(job => job.most_stars() == 3)
