// What a round and a study each have, to be played.
import ./aim { Aim }
import ./light { Haze }
import ./world { World }

// She mixes her color from her memory of some sunlight, which had come through the haze in
// `recipe`. `solution` is one aim that brings her that color, though there are always others.
pub data Setting { world: World, recipe: Haze, solution: Aim }
