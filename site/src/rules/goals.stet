// What the cooperative hopes for. Each goal that's met at the end of the year earns a star.
import ./game { Game }
import ./valley { Valley }

pub table Goal | title: Str          | unit: Str {
  quota        | "The mill's quota"  | "sacks"
  bumper_crop  | "A bumper crop"     | "sacks"
  homes        | "Homes on the line" | "families"
}

pub table target(goal: Goal, valley: Valley) -> Int {
  :quota       | :sweetwater   => 300
  :quota       | _             => 240
  :bumper_crop | :sweetwater   => 450
  :bumper_crop | :heron_lake   => 360
  :bumper_crop | :dragons_back => 310
  :homes       | :sweetwater   => 18
  :homes       | _             => 21
}

pub fn Goal.progress(self, game: Game) -> Int {
  match self {
    :quota | :bumper_crop => game.sacks()
    :homes => game.families_served()
  }
}

pub fn Goal.is_met(self, game: Game) -> Bool { @progress(game) >= target(self, game.valley) }

pub fn stars(game: Game) -> Int { Goal.all.count(goal => goal.is_met(game)) }
