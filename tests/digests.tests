// Pins the answers to many random calls, to catch a change that the rules allow but nobody meant.
import pagecut { WrongSize, find_headers }
import random { Rng }
import ./checks { answer_to }
import ./model { Job }
import ./random_jobs {
  backdrop_jobs, lined_job, plain_jobs, small_job, staggered_job, table_job, with_gap,
}

// A hash of all that's returned for the jobs of some seeds.
fn digest_of_answers(seeds: Int, jobs_of: fn(edit Rng) -> List<Job> fails WrongSize) -> Int {
  var digest = 0
  for seed in 0..seeds {
    var rng = random.new(u64(seed))
    for job in jobs_of(edit rng) {
      for byte in "{answer_to(job)}{find_headers(job.picture, job.options)}".bytes {
        digest = (digest * 257 + byte) % 1_000_000_007
      }
    }
  }

  digest
}

test "the answers without seek_backdrop stay the same" {
  expect digest_of_answers(300, plain_jobs) == 941_219_106
}

test "the answers with seek_backdrop stay the same" {
  expect digest_of_answers(300, backdrop_jobs) == 345_303_460
}

// The backdrop jobs where a cut just below a rule can cross nothing but uprights.
fn upright_jobs(edit rng: Rng) -> List<Job> {
  backdrop_jobs(edit rng).filter(job => {
    every y in 1..job.picture.height {
      job.rule_above(y) is none or job.backdrop_beside_uprights(y) == 0
    }
  })
}

// These don't depend on how the rest of a ruled cut's backdrop is counted.
test "the answers stay the same where rules have only uprights below them" {
  expect digest_of_answers(300, upright_jobs) == 161_402_719
}

fn gap_jobs(edit rng: Rng) -> List<Job> {
  jobs = [small_job(edit rng), staggered_job(edit rng), lined_job(edit rng), table_job(edit rng)]
  jobs.map(job => with_gap(job, edit rng))
}

test "the answers with a header_gap stay the same" {
  expect digest_of_answers(300, gap_jobs) == 387_838_370
}
