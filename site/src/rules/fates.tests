import ./marks { Settings }
import ./samples { comeback_count, marked, plain }

test "a choice who went out earlier is already out, and doesn't hold the ballot" {
  count = comeback_count()
  expect choice_fates(count, plain([2, 3, 1, 0], 1)) == [:held, :already_out, :final, :unused]
  expect choice_fates(count, plain([3, 2], 1)) == [:held, :held]
}

fn fates_of(marks: Str) -> List<MarkFate> {
  stack = Stack.of(marked(marks), 1, Settings { skips: :two_stop })
  mark_fates(stack, choice_fates(comeback_count(), stack))
}

test "each mark is told apart: counted, passed over, the stop, or after it" {
  (held, final) = (MarkFate.choice(:held), MarkFate.choice(:final))
  expect fates_of("33-21") == [held, :passed_over, :passed_over, held, final]
  expect fates_of("2-3o1") == [held, :passed_over, :choice(:already_out), :stopped, :cut_off]
  expect fates_of("2---1") == [held, :passed_over, :stopped, :cut_off, :cut_off]
  expect fates_of("3-x-1") == [held, :passed_over, :passed_over, :passed_over, final]
  expect fates_of("-1-10o2")
    == [:passed_over, final, :not_reached, :not_reached, :choice(:unused), :would_stop, :cut_off]
  expect fates_of("o1") == [:stopped, :cut_off]
}
