// How the page names things.

pub fn bridge_letter(at: Int) -> Str { "ABCDE"[at..at + 1] }
