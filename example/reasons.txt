Respondent died
Address vacant or not a dwelling
No resident aged 50 or over
Moved out of the study area
Too unwell to take part
Withdrew consent
Declined to take part
No contact after six calls
