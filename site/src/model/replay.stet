// Replays of a job, which are run by rote for the report to compare with.
import ./exchange { Tally }
import ./job { Job }
import ./progress
import ./suggestion
import ./valley { Valley }

pub table Method | label: Str {
  by_the_book    | "Following all the advice"
  plain_cut      | "Just cutting the power"
}

pub data Result { tally: Tally, seconds: Int }

// Runs a job to its close, acting on each piece of advice at once.
pub fn run(valley: Valley, take job: Job, method: Method) -> Result {
  while job.advice() != :close {
    follow_advice(edit job, valley, method) catch refusal {
      panic("the advice was refused: {refusal.reason}")
    }
  }

  Result { tally: job.tally(), seconds: job.seconds() }
}

pub fn run_each_way(valley: Valley, job: Job) -> List<Result> {
  Method.all.map(method => run(valley, copy job, method))
}

// Acts on the present advice, or lets a second pass if that's to wait.
pub fn follow_advice(edit job: Job, valley: Valley, method: Method) {
  is_careful = method == :by_the_book
  match job.advice() {
    :plan | :replan | :renew_plan if is_careful =>
      job.apply_plan(valley, suggestion.suggest(valley, job.equipment()))
    :plan | :replan | :renew_plan => job.answer_plan_advice()
    :restart => job.obey(valley, :restart(progress.failed_antenna(job.equipment()) else return))
    :fade_out => job.obey(valley, if is_careful { :fade_out } else { :cut_power })
    :send_crew => job.obey(valley, :send_crew)
    :fade_in => job.obey(valley, :fade_in)
    :restore_tilts => job.obey(valley, :restore_tilts)
    else => job.tick(valley)
  }
}
