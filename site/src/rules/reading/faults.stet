// Why a line can't be read, and what the page says about it.

pub table Fault   | explanation: Str {
  not_an_age      | "Begin the line with an age in hours, such as 1200 or 0.5."
  missing_age     | "This looks like a part with no age. Give its age in hours, or if it's a heading, take it out. For a part that was dead on arrival, give the time of the first check."
  age_range       | "An age has to be from 0.001 to 100,000,000 hours. For a part that was dead on arrival, give the time of the first check."
  heated_too_far  | "Multiplied by the test's factor, this age passes 100,000,000 hours."
  not_a_range     | "A range is two ages joined by a hyphen, with no spaces, as in 24-168."
  range_order     | "A range's first age has to be less than its second, as in 0-24."
  unfailed_range  | "A range is for parts that failed in it, so write F after it. For parts that were still working, give just the age at which their test ended."
  not_hours       | "Ages have to be in hours. Convert them, and change the heading to Hours."
  unheaded_ages   | "The ages' column has to be headed Hours. If this line is a part and not a heading, give its age."
  unknown_ending  | "After the age, write F for failed or S for still working."
  unclear_digit   | "A 1 or a 0 could mean either thing here. Write F for failed or S for still working."
  readout         | "This 1 or 0 could be how many of these parts failed. List each part once, with F or S: 24 F 1 for one that failed, and 500 S 229 for those still working at the end."
  missing_ending  | "A blank could mean either thing here. Write F for failed or S for still working."
  failed_survivor | "A + means still working, so this part can't also have failed."
  stray_plus      | "A + means still working, and goes after the age, as in 5000+. Move it, or take it out."
  stray_hash      | "A # here could hide a part or a heading. To write a remark, put a space after the #. Otherwise take it out."
  decimal_comma   | "A comma in a number could mean either thing here. Write 1.5 or 1500."
  not_a_count     | "The number of parts has to be a whole number from 1 to 1,000,000,000."
  extra_fields    | "A line has at most an age, F or S, and a number of parts."
  column_order    | "The heading doesn't fit this line. The columns have to be put in this order: the age in hours, F or S, and the number of parts, headed Parts."
}
