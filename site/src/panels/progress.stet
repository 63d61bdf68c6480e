// How near the cooperative is to each of its goals.
import ../rules/game { Game }
import ../rules/goals { Goal, target }

pub view Progress(game: Game) {
  <ul>
    for goal in Goal.all {
      (reached, wanted) = (goal.progress(game), target(goal, game.valley))
      <li class="goal" class.met={goal.is_met(game)}>
        <span class="star" aria-hidden="true">"★"</span>
        <span>{goal.title}</span>
        <span class="figure"><b>"{reached}"</b>" / {wanted} {goal.unit}"</span>
        <span class="bar"><i style.width="{min(100, 100 * reached / wanted)}%"></i></span>
      </li>
    }
  </ul>
}
