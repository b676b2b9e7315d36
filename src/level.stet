// The two levels at which bees are compared. A zone is to its districts what a district is to its
// colonies, so the code that serves both speaks of groups and their members.

// A group needs `min_members` for a verdict. The other columns are the words that the user sees.
pub table Level | min_members: Size | heading: Str | groups: Str | member: Str | members: Str {
  districts     | 5                 | "District"   | "districts" | "colony"    | "colonies"
  zones         | 4                 | "Zone"       | "zones"     | "district"  | "districts"
}

pub fn Level.is_enough(self, members: Size) -> Bool { members >= @min_members }

// Returns a count of members in words, such as "1 colony".
pub fn Level.count(self, members: Size) -> Text { members.with_noun(@member, @members) }
