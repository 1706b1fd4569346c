// Lets a test start from a roll that's too large to send line by line.
pub fn desk_with(take session: Session) -> Desk { Desk { shelf: none, session } }
