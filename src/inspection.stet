// What the restorer saw: each flaw, and what each surviving print shows at that spot.

// A position in an Inspection's `prints`, `flaws` or `scenes`.
pub type PrintId = Size
pub type FlawId = Size
pub type SceneId = Size

pub type Finding =
  | physical  // The damage is on this very reel.
  | copied    // A photograph of the damage was printed in from an earlier reel.
  | absent    // The footage is there, and it's clean.
  | missing   // The footage is gone, so nobody can tell.

pub data Flaw { name: Text, scene: SceneId, findings: List<Finding> }

pub data Inspection { prints: List<Text>, scenes: List<Text>, flaws: List<Flaw> }
  where prints.size > 0
    and flaws.all(flaw => flaw.findings.size == prints.size and flaw.scene < scenes.size)
