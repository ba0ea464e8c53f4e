// The lines that the demo's tests type, and those that they expect it to print.

// These answer `first_four`, and leave only Aphids open.
pub const four_healthy_answers = "green\nindoors\n3\n8\n"
pub const unsure_of_sticky = "{four_healthy_answers}?\n"
pub const three_problems = "yellow\nindoors\n7\n8\nyes\n?\nyes\nyes\nyes\nstop\n"

// Prompts
pub const leaves = "How do the leaves look? (green, yellow, brown, spotted, dusty)"
pub const place = "Where does it grow? (indoors, outdoors)"
pub const waterings = "How many times a week is it watered? (0 to 21)"
pub const sun = "How many hours of sun does it get a day? (0 to 24)"
pub const wilting = "Is it wilting? (yes, no)"
pub const soggy = "Is the soil soggy? (yes, no)"
pub const sticky = "Are the leaves sticky? (yes, no)"
pub const holes = "Are there holes in the leaves? (yes, no)"
pub const webs = "Are there fine webs under the leaves? (yes, no)"
pub const insects = "Are there small insects on the new shoots? (yes, no)"
pub const smell = "Does the soil smell sour? (yes, no)"
pub const waiting = "Nothing is left to ask. Type undo to go back, or stop or an empty line to end."

pub const first_four: List<Text> = [leaves, place, waterings, sun]

// Conclusions
pub const too_much_water = "Too much water: let the soil dry out."
pub const root_rot = "Root rot: cut off the soft roots, and replant."
pub const thirst = "Thirst: water deeply."
pub const mildew = "Mildew: thin it out, to let air in."
pub const aphids = "Aphids: wash them off."
pub const mites = "Spider mites: mist the leaves."
pub const all_clear = "No known problem fits. If the plant looks ill, ask an adviser."

// Other messages
pub const nothing_found = "  Nothing was found."
pub const warning = "  Going on can only rule things out."
pub const wrong_kind = "  Sorry, that question takes another kind of answer."
pub const nothing_to_undo = "  Sorry, there's nothing to undo."
pub const no_such_line = "  Sorry, no kept reply has that number."
