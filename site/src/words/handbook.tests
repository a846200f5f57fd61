import ./reading { numbers_in }
import ./scripts { script_of }
import ./trainee { spoken }

test "wherever a time limit is put into words, it's the one that the policy applies" {
  (condition, limit) = each(
    (Condition.within_30_days, 30),
    (Condition.within_90_days, 90),
    (Condition.within_year, 365),
  )
  on_time = Purchase { price: 50, days_old: u16(limit), payment: :card }
  late = Purchase { ..on_time, days_old: u16(limit + 1) }
  expect on_time.meets(condition) and not late.meets(condition)
  expect numbers_in(condition_label(condition)) == [limit]
  expect numbers_in(why_not(condition, late)) == [limit + 1, limit]
  expect numbers_in(spoken(:explain(condition), script_of(:marion))) == [limit]
}
