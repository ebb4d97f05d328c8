// What the editor has in front of her. Every view draws from these values.
import ./project
import ./rules/contents

pub live scenes = project.current.scenes()
pub live lines = contents.lines(project.current)

// The line of each of `scenes`, at the same position.
pub live scene_lines = @lines.filter(line => line.level() == :scene)
