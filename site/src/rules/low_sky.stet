// Raising Low sky never helps, since all that it does is slow the link.
part of slower_link

// Lengthening the low sky never promises more. At every moment, each observation has lost at least
// as much, and has had no more delivered.
pub proof fn more_low_sky_never_helps(
  less: Forecast,
  more: Forecast,
  observation: Activity,
  now: Minute,
) {
  require more.plan.activities == less.plan.activities and more.plan.recorder == less.plan.recorder
  require more.plan.sky == Sky { ..less.plan.sky, low_sky: more.plan.sky.low_sky }
  require more.plan.sky.low_sky >= less.plan.sky.low_sky
  claim more.ledger(observation, now).lost >= less.ledger(observation, now).lost
  claim more.ledger(observation, now).delivered <= less.ledger(observation, now).delivered

  slower_link_never_helps(less, more, observation, now)
}
