// The sites and bookings that several end-to-end tests share. Today is 2027-06-10.
pub const alike_sites = "site,max_length,hookups\nA1,40,\nA2,40,\n"
pub const mixed_sites = "site,max_length,hookups\nA1,40,water power sewer\nA2,30,water power\n"

pub const header = "id,guest,site,arrive,depart,vehicle_length,hookups,guaranteed\n"

pub fn booking_file(rows: [Str]) -> Text { header + rows.join("\n") }

pub fn lone_stay(site: Str) -> List<Text> { ["R1,Ann Lee,{site},2027-06-12,2027-06-14,20,,no"] }

// The first party has arrived, so only the second, which the arguments describe, can close the gap.
pub fn one_gap(
  id: Str = "R2",
  guest: Str = "Bo Diaz",
  hookups: Str = "",
  guaranteed: Str = "no",
) -> List<Text> {
  [
    "R1,Ann Lee,A1,2027-06-08,2027-06-13,20,,no",
    "{id},{guest},A1,2027-06-14,2027-06-17,20,{hookups},{guaranteed}",
  ]
}

// The plan for these exchanges R2 and R4.
pub const exchange: List<Text> = one_gap()
  + ["R3,Cy Park,A2,2027-06-09,2027-06-14,20,,no", "R4,Di Shah,A2,2027-06-15,2027-06-18,20,,no"]

// The plan for these also moves R6, in a step of its own. The last two leave a gap that remains.
pub const two_steps: List<Text> = exchange + [
  "R5,Ed Novak,A1,2027-06-22,2027-06-24,20,,yes",
  "R6,Flo Okoye,A1,2027-06-25,2027-06-27,20,,no",
  "R7,Gus Hart,A1,2027-07-02,2027-07-04,20,,yes",
  "R8,Hal Ito,A1,2027-07-05,2027-07-07,20,,yes",
]
