// Decides what's to blame when views fit badly. The verdict and the advice both follow this choice.
import ./calibration { FittedView, Outcome }
import ./screening { Usable }
import ./standard { Standard }
import ./views { View }

// It takes a calibration for each usable view to find an odd one, so there may be only this many.
const max_views_to_leave_out = 20

pub type Blame =
  | nobody  // No view is over the error limit, and no misfit has cost the calibration.
  | radial_model  // The full model fits every view.
  | odd_view(Text)  // The others fit without the view that has this name.
  | bad_views(retakes: List<FittedView>, misfits: List<Text>)  // The worst retake comes first.

// `outcome` is that of the `usable` views, and `views` is the whole table.
pub fn Blame.of(outcome: Outcome, usable: [Usable], views: [View], standard: Standard) -> Blame {
  claim (result is :nobody) == not has_suspects(outcome, standard)

  // A run with the full model is advised exactly when it would clear the suspects.
  claim (result is :radial_model)
    == (has_suspects(outcome, standard)
      and standard.distortion == :radial
      and calibration.calibrate(usable, standard.frame, :full, standard.max_error)
        is :calibrated(found)
      and every view in found.views { view.error <= standard.max_error })

  // The others are said to fit without a view only if they do, and only of the one such view.
  claim if result is :odd_view(name) {
    usable.size <= 20 and is_odd(name, views, standard) and every each in usable {
      if is_odd(each.view.name, views, standard) { each.view.name == name }
    }
  }

  suspects = Blame.by_errors(outcome, standard)
  :bad_views(retakes, _) = suspects else return :nobody
  if standard.distortion == :radial
      and all_fit(usable, Standard { ..standard, distortion: :full }) {
    return :radial_model
  }

  if usable.size > max_views_to_leave_out { return suspects }

  // With a calibration, an odd view that's already the first retake needs no step of its own. It's
  // also the likeliest, so trying it first saves a calibration for each of the rest.
  if outcome is :calibrated(_) and others_fit(retakes[0].name, views, standard) { return suspects }

  if only_odd_view(usable, views, standard) is some(name) { :odd_view(name) } else { suspects }
}

// Blames the views that fit badly, with no look at why they do.
pub fn Blame.by_errors(outcome: Outcome, standard: Standard) -> Blame {
  // A bad view raises the other views' errors too, so the worst is the first to retake.
  over_limit = outcome.fitted_views().filter(view => not standard.allows(view))
  retakes = over_limit.sorted_by(view => -view.error)
  if outcome is :refused(:rests_on_misfits(misfits), _) { return :bad_views(retakes, misfits) }
  if retakes.is_empty() { :nobody } else { :bad_views(retakes, []) }
}

spec fn has_suspects(outcome: Outcome, standard: Standard) -> Bool {
  outcome is :refused(:rests_on_misfits(_), _)
    or any view in outcome.fitted_views() { not (view.error <= standard.max_error) }
}

// Whether a run on the table without this view gets a calibration with each view within the limit.
spec fn is_odd(name: Str, views: [View], standard: Standard) -> Bool {
  calibration.calibrate(
    screening.screen(views.filter(view => view.name != name), standard.frame).usable,
    standard.frame,
    standard.distortion,
    standard.max_error,
  ) is :calibrated(found) and every view in found.views { view.error <= standard.max_error }
}

// Returns the usable view without which the others fit, if there's just one.
fn only_odd_view(usable: [Usable], views: [View], standard: Standard) -> Text? {
  claim if result is some(name) {
    is_odd(name, views, standard) and every each in usable {
      if is_odd(each.view.name, views, standard) { each.view.name == name }
    }
  }

  var odd: Text? = none
  for at, each in usable {
    invariant every tried in usable[..at] {
      if is_odd(tried.view.name, views, standard) { odd == tried.view.name }
    }

    if not others_fit(each.view.name, views, standard) { continue }
    if odd is not none { return none }
    odd = each.view.name
  }

  odd
}

// The others are screened afresh, since a copy of this view would then be usable.
fn others_fit(name: Str, views: [View], standard: Standard) -> Bool {
  claim result == is_odd(name, views, standard)

  others = views.filter(view => view.name != name)
  all_fit(screening.screen(others, standard.frame).usable, standard)
}

fn all_fit(usable: [Usable], standard: Standard) -> Bool {
  calibration.calibrate(usable, standard.frame, standard.distortion, standard.max_error)
      is :calibrated(found)
    and found.views.all(view => standard.allows(view))
}
