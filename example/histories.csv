household,date,event,detail
H001,2025-01-21,screened,
H001,2025-01-28,assigned,Usual care
H001,2025-02-05,interviewed,Baseline
H001,2025-08-06,interviewed,6 months
H001,2026-02-07,interviewed,12 months
H002,2025-02-09,screened,
H002,2025-02-16,assigned,Home visits by a community nurse
H002,2025-02-25,interviewed,Baseline
H002,2025-05-20,interviewed,3 months
H002,2026-02-23,interviewed,12 months
H003,2025-02-24,left,Declined to take part
H004,2025-02-13,screened,
H004,2025-02-20,assigned,Usual care
H004,2025-03-06,interviewed,Baseline
H005,2025-02-06,screened,
H005,2025-02-13,assigned,Usual care
H005,2025-02-24,interviewed,Baseline
H005,2025-08-20,interviewed,6 months
H005,2026-02-19,interviewed,12 months
H006,2025-03-04,screened,
H006,2025-03-11,assigned,Home visits by a community nurse
H006,2025-03-20,interviewed,Baseline
H006,2025-06-20,interviewed,3 months
H006,2025-09-13,interviewed,6 months
H006,2026-03-18,interviewed,12 months
H007,2025-01-24,screened,
H007,2025-01-31,assigned,Usual care
H007,2025-02-08,interviewed,Baseline
H007,2026-02-04,interviewed,12 months
H008,2025-01-08,screened,
H008,2025-01-15,assigned,Usual care
H008,2025-01-27,interviewed,Baseline
H008,2025-07-21,interviewed,6 months
H008,2026-01-22,interviewed,12 months
H009,2025-01-06,left,No contact after six calls
H009,2025-01-06,left,Address vacant or not a dwelling
H010,2025-01-18,screened,
H010,2025-01-25,assigned,Usual care
H010,2025-02-01,interviewed,Baseline
H010,2025-08-01,interviewed,6 months
H010,2026-02-03,interviewed,12 months
H011,2025-01-30,screened,
H011,2025-02-06,assigned,Home visits by a community nurse
H011,2025-02-21,interviewed,Baseline
H011,2025-05-13,interviewed,3 months
H011,2025-08-12,interviewed,6 months
H011,2026-02-09,interviewed,12 months
H012,2025-02-25,screened,
H012,2025-03-04,assigned,Home visits by a community nurse
H012,2025-03-13,interviewed,Baseline
H012,2025-06-12,interviewed,3 months
H012,2025-09-07,interviewed,6 months
H013,2025-01-09,screened,
H013,2025-01-09,left,Declined to take part
H014,2025-02-15,screened,
H014,2025-02-22,assigned,Usual care
H014,2025-03-03,interviewed,Baseline
H014,2025-08-28,interviewed,6 months
H014,2026-02-25,interviewed,12 months
H015,2025-02-11,screened,
H015,2025-02-18,assigned,Home visits by a community nurse
H015,2025-03-01,interviewed,Baseline
H015,2025-05-28,interviewed,3 months
H015,2026-02-24,interviewed,12 months
H016,2025-02-03,screened,
H016,2025-02-10,assigned,Home visits by a community nurse
H016,2025-02-20,interviewed,Baseline
H016,2025-05-17,interviewed,3 months
H016,2026-02-15,interviewed,12 months
H017,2025-03-02,screened,
H017,2025-03-09,assigned,Home visits by a community nurse
H017,2025-03-21,interviewed,Baseline
H017,2025-06-18,interviewed,3 months
H017,2025-09-13,interviewed,6 months
H017,2026-03-18,interviewed,12 months
H018,2025-01-08,screened,
H018,2025-01-15,assigned,Home visits by a community nurse
H018,2025-01-30,interviewed,Baseline
H018,2025-04-21,interviewed,3 months
H018,2025-07-14,left,Too unwell to take part
H019,2025-02-09,screened,
H019,2025-02-16,assigned,Home visits by a community nurse
H019,2025-02-27,interviewed,Baseline
H019,2025-05-20,interviewed,3 months
H019,2025-08-21,interviewed,6 months
H019,2026-02-19,interviewed,12 months
H020,2025-01-06,screened,
H020,2025-01-13,assigned,Usual care
H020,2025-01-20,interviewed,Baseline
H020,2025-07-16,interviewed,6 months
H020,2026-01-24,interviewed,12 months
H021,2025-02-05,screened,
H021,2025-02-05,left,No resident aged 50 or over
H022,2025-01-13,screened,
H022,2025-01-20,assigned,Home visits by a community nurse
H022,2025-01-31,interviewed,Baseline
H022,2025-04-23,interviewed,3 months
H022,2025-07-28,interviewed,6 months
H022,2026-01-20,left,Moved out of the study area
H023,2025-01-23,screened,
H023,2025-01-30,assigned,Home visits by a community nurse
H023,2025-02-06,interviewed,Baseline
H023,2025-05-03,interviewed,3 months
H023,2026-02-03,interviewed,12 months
H024,2025-02-07,screened,
H024,2025-02-14,assigned,Usual care
H024,2025-02-27,interviewed,Baseline
H024,2025-08-21,interviewed,6 months
H024,2026-02-23,interviewed,12 months
H025,2025-01-13,screened,
H025,2025-01-13,left,Declined to take part
H025,2025-01-13,left,No resident aged 50 or over
H026,2025-02-11,screened,
H026,2025-02-18,assigned,Usual care
H026,2025-02-25,interviewed,Baseline
H026,2025-08-25,interviewed,6 months
H026,2026-02-26,interviewed,12 months
H027,2025-02-01,screened,
H027,2025-02-08,assigned,Home visits by a community nurse
H027,2025-02-23,interviewed,Baseline
H027,2025-05-18,interviewed,3 months
H027,2026-02-08,left,Too unwell to take part
H028,2025-03-04,screened,
H028,2025-03-11,assigned,Home visits by a community nurse
H028,2025-03-19,interviewed,Baseline
H028,2025-06-20,interviewed,3 months
H028,2025-09-15,interviewed,6 months
H029,2025-02-12,screened,
H029,2025-02-19,assigned,Home visits by a community nurse
H029,2025-02-26,interviewed,Baseline
H029,2025-05-29,interviewed,3 months
H030,2025-03-01,left,No contact after six calls
H031,2025-01-24,screened,
H031,2025-01-31,assigned,Home visits by a community nurse
H031,2025-02-15,interviewed,Baseline
H031,2025-05-12,interviewed,3 months
H031,2025-08-02,interviewed,6 months
H031,2026-02-05,interviewed,12 months
H032,2025-02-27,left,No contact after six calls
H033,2025-01-21,screened,
H033,2025-01-28,assigned,Usual care
H033,2025-02-10,interviewed,Baseline
H033,2025-07-31,interviewed,6 months
H033,2026-02-06,interviewed,12 months
H034,2025-02-28,screened,
H034,2025-03-07,assigned,Usual care
H034,2025-03-20,interviewed,Baseline
H034,2026-03-18,interviewed,12 months
H035,2025-02-03,screened,
H035,2025-02-10,assigned,Home visits by a community nurse
H035,2025-02-20,interviewed,Baseline
H035,2025-05-17,interviewed,3 months
H035,2025-08-16,interviewed,6 months
H035,2026-02-17,interviewed,12 months
H036,2025-03-03,screened,
H036,2025-03-03,left,Declined to take part
H037,2025-01-18,screened,
H037,2025-01-25,assigned,Usual care
H037,2025-02-03,interviewed,Baseline
H037,2025-07-30,interviewed,6 months
H037,2026-02-05,interviewed,12 months
H038,2025-01-07,screened,
H038,2025-01-14,assigned,Usual care
H038,2025-01-21,interviewed,Baseline
H038,2025-07-19,interviewed,6 months
H038,2026-01-18,interviewed,12 months
H039,2025-01-19,screened,
H039,2025-01-26,assigned,Home visits by a community nurse
H039,2025-02-04,interviewed,Baseline
H039,2025-04-29,interviewed,3 months
H039,2025-07-28,interviewed,6 months
H039,2026-01-30,interviewed,12 months
H040,2025-01-13,left,Address vacant or not a dwelling
H041,2025-01-28,screened,
H041,2025-02-04,assigned,Usual care
H041,2025-02-08,left,Too unwell to take part
H042,2025-02-02,screened,
H042,2025-02-02,left,Declined to take part
H042,2025-02-02,left,No resident aged 50 or over
H043,2025-01-14,screened,
H043,2025-01-14,left,No resident aged 50 or over
H044,2025-02-17,screened,
H044,2025-02-24,assigned,Usual care
H044,2025-03-08,interviewed,Baseline
H044,2025-09-02,interviewed,6 months
H044,2026-03-03,interviewed,12 months
H045,2025-01-12,screened,
H045,2025-01-19,assigned,Home visits by a community nurse
H045,2025-02-03,interviewed,Baseline
H045,2025-04-24,interviewed,3 months
H045,2025-07-23,interviewed,6 months
H045,2026-01-29,interviewed,12 months
H046,2025-01-13,left,Address vacant or not a dwelling
H046,2025-01-13,left,Declined to take part
H047,2025-02-16,screened,
H047,2025-02-23,assigned,Usual care
H047,2025-03-09,interviewed,Baseline
H047,2025-08-26,interviewed,6 months
H047,2026-03-06,interviewed,12 months
H048,2025-02-09,screened,
H048,2025-02-16,assigned,Home visits by a community nurse
H048,2025-03-01,interviewed,Baseline
H049,2025-01-14,left,Declined to take part
H049,2025-01-14,left,Address vacant or not a dwelling
H050,2025-02-19,screened,
H050,2025-02-26,assigned,Usual care
H050,2025-03-12,interviewed,Baseline
H050,2025-09-02,interviewed,6 months
H050,2026-03-03,interviewed,12 months
H051,2025-01-23,screened,
H051,2025-01-30,assigned,Home visits by a community nurse
H051,2025-02-09,interviewed,Baseline
H051,2025-05-09,interviewed,3 months
H051,2025-08-03,interviewed,6 months
H051,2026-02-10,interviewed,12 months
H052,2025-02-08,screened,
H052,2025-02-15,assigned,Usual care
H052,2025-02-26,interviewed,Baseline
H052,2025-08-14,left,Withdrew consent
H053,2025-02-27,screened,
H053,2025-03-06,assigned,Usual care
H053,2025-03-21,interviewed,Baseline
H053,2025-09-12,interviewed,6 months
H053,2026-03-06,left,Respondent died
H054,2025-01-12,screened,
H054,2025-01-19,assigned,Usual care
H054,2025-02-02,interviewed,Baseline
H054,2025-07-24,interviewed,6 months
H054,2026-01-19,left,Withdrew consent
H054,2026-01-19,left,Respondent died
H055,2025-02-11,screened,
H055,2025-02-18,assigned,Home visits by a community nurse
H055,2025-02-26,interviewed,Baseline
H055,2025-08-21,interviewed,6 months
H056,2025-01-27,screened,
H056,2025-02-03,assigned,Home visits by a community nurse
H056,2025-02-10,interviewed,Baseline
H056,2025-05-12,interviewed,3 months
H056,2025-08-06,interviewed,6 months
H056,2026-02-09,interviewed,12 months
H057,2025-02-06,screened,
H057,2025-02-13,assigned,Usual care
H057,2025-02-23,interviewed,Baseline
H057,2025-08-22,interviewed,6 months
H057,2026-02-22,interviewed,12 months
H058,2025-01-19,screened,
H058,2025-01-26,assigned,Usual care
H058,2025-02-08,interviewed,Baseline
H058,2025-07-28,interviewed,6 months
H058,2026-02-03,interviewed,12 months
H059,2025-02-03,screened,
H059,2025-02-10,assigned,Home visits by a community nurse
H059,2025-02-20,interviewed,Baseline
H059,2025-05-21,interviewed,3 months
H059,2026-02-10,left,Withdrew consent
H059,2026-02-10,left,Too unwell to take part
H060,2025-01-16,screened,
H060,2025-01-23,assigned,Home visits by a community nurse
H060,2025-02-01,interviewed,Baseline
H060,2025-07-25,interviewed,6 months
H061,2025-02-06,left,Address vacant or not a dwelling
H062,2025-01-12,screened,
H062,2025-01-19,assigned,Usual care
H062,2025-01-31,interviewed,Baseline
H062,2025-07-25,interviewed,6 months
H062,2026-01-29,interviewed,12 months
H063,2025-02-25,screened,
H063,2025-03-04,assigned,Home visits by a community nurse
H063,2025-03-11,interviewed,Baseline
H063,2025-06-10,interviewed,3 months
H064,2025-02-14,left,No contact after six calls
H065,2025-01-11,left,Address vacant or not a dwelling
H065,2025-01-11,left,Declined to take part
H066,2025-01-09,screened,
H066,2025-01-16,assigned,Usual care
H066,2025-01-30,interviewed,Baseline
H066,2025-07-23,interviewed,6 months
H067,2025-01-25,screened,
H067,2025-02-01,assigned,Usual care
H067,2025-02-12,interviewed,Baseline
H067,2025-08-11,interviewed,6 months
H067,2026-02-10,interviewed,12 months
H068,2025-01-17,screened,
H068,2025-01-24,assigned,Usual care
H068,2025-02-08,interviewed,Baseline
H068,2025-08-01,interviewed,6 months
H068,2026-02-03,interviewed,12 months
H069,2025-01-28,screened,
H069,2025-02-04,assigned,Usual care
H069,2025-02-11,interviewed,Baseline
H069,2025-08-06,interviewed,6 months
H070,2025-02-19,screened,
H070,2025-02-19,left,No resident aged 50 or over
H071,2025-03-03,screened,
H071,2025-03-03,left,Declined to take part
H072,2025-01-29,left,Declined to take part
H073,2025-02-25,screened,
H073,2025-02-25,left,Declined to take part
H073,2025-02-25,left,No resident aged 50 or over
H074,2025-02-03,left,Address vacant or not a dwelling
H074,2025-02-03,left,No contact after six calls
H075,2025-02-19,left,No contact after six calls
H076,2025-01-15,screened,
H076,2025-01-15,left,Declined to take part
H077,2025-01-19,screened,
H077,2025-01-26,assigned,Usual care
H077,2025-02-07,interviewed,Baseline
H077,2025-07-31,interviewed,6 months
H077,2026-01-29,interviewed,12 months
H078,2025-02-27,screened,
H078,2025-03-06,assigned,Home visits by a community nurse
H078,2025-03-17,interviewed,Baseline
H078,2025-06-10,interviewed,3 months
H078,2025-09-06,interviewed,6 months
H078,2026-03-14,interviewed,12 months
H079,2025-01-31,screened,
H079,2025-02-07,assigned,Home visits by a community nurse
H079,2025-02-21,interviewed,Baseline
H079,2025-05-19,interviewed,3 months
H079,2025-08-06,left,Respondent died
H080,2025-01-27,screened,
H080,2025-02-03,assigned,Home visits by a community nurse
H080,2025-02-15,interviewed,Baseline
H080,2025-05-15,interviewed,3 months
H080,2025-08-05,interviewed,6 months
H080,2026-02-07,interviewed,12 months
H081,2025-01-22,screened,
H081,2025-01-29,assigned,Home visits by a community nurse
H081,2025-02-12,interviewed,Baseline
H081,2025-05-08,interviewed,3 months
H081,2025-08-06,interviewed,6 months
H081,2026-02-07,interviewed,12 months
H082,2025-02-05,screened,
H082,2025-02-12,assigned,Usual care
H082,2025-02-19,interviewed,Baseline
H082,2026-02-23,interviewed,12 months
H083,2025-01-09,screened,
H083,2025-01-09,left,No resident aged 50 or over
H083,2025-01-09,left,Declined to take part
H084,2025-02-06,screened,
H084,2025-02-13,assigned,Home visits by a community nurse
H084,2025-02-24,interviewed,Baseline
H084,2025-05-23,interviewed,3 months
H084,2025-08-22,interviewed,6 months
H084,2026-02-22,interviewed,12 months
H085,2025-02-26,screened,
H085,2025-03-05,assigned,Home visits by a community nurse
H085,2025-03-19,interviewed,Baseline
H085,2025-06-09,interviewed,3 months
H085,2025-09-08,interviewed,6 months
H085,2026-03-05,left,Too unwell to take part
H086,2025-02-26,screened,
H086,2025-03-05,assigned,Home visits by a community nurse
H086,2025-03-09,left,Moved out of the study area
H086,2025-03-09,left,Too unwell to take part
H087,2025-01-07,screened,
H087,2025-01-07,left,Declined to take part
H088,2025-01-28,screened,
H088,2025-02-04,assigned,Home visits by a community nurse
H088,2025-02-14,interviewed,Baseline
H088,2025-05-05,left,Too unwell to take part
H089,2025-02-28,left,Address vacant or not a dwelling
H089,2025-02-28,left,Declined to take part
H090,2025-01-25,screened,
H090,2025-02-01,assigned,Usual care
H090,2025-02-12,interviewed,Baseline
H090,2026-02-01,left,Moved out of the study area
H090,2026-02-01,left,Too unwell to take part
H091,2025-01-21,screened,
H091,2025-01-28,assigned,Usual care
H091,2025-02-09,interviewed,Baseline
H091,2025-08-01,interviewed,6 months
H091,2026-01-28,left,Respondent died
H092,2025-03-04,screened,
H092,2025-03-11,assigned,Usual care
H092,2025-03-20,interviewed,Baseline
H092,2026-03-15,interviewed,12 months
H093,2025-02-01,screened,
H093,2025-02-08,assigned,Usual care
H093,2025-02-22,interviewed,Baseline
H093,2025-08-15,interviewed,6 months
H094,2025-02-06,screened,
H094,2025-02-13,assigned,Usual care
H094,2025-02-17,left,Respondent died
H094,2025-02-17,left,Moved out of the study area
H095,2025-01-14,screened,
H095,2025-01-21,assigned,Usual care
H095,2025-01-29,interviewed,Baseline
H095,2025-07-30,interviewed,6 months
H095,2026-01-26,interviewed,12 months
H096,2025-02-16,screened,
H096,2025-02-23,assigned,Usual care
H096,2025-02-27,left,Respondent died
H097,2025-01-26,screened,
H097,2025-02-02,assigned,Usual care
H097,2025-02-06,left,Too unwell to take part
H098,2025-02-01,screened,
H098,2025-02-01,left,No resident aged 50 or over
H099,2025-02-22,left,Address vacant or not a dwelling
H099,2025-02-22,left,No contact after six calls
H100,2025-02-15,screened,
H100,2025-02-22,assigned,Usual care
H100,2025-03-02,interviewed,Baseline
H100,2025-08-31,interviewed,6 months
H100,2026-02-25,interviewed,12 months
H101,2025-01-17,screened,
H101,2025-01-24,assigned,Home visits by a community nurse
H101,2025-02-02,interviewed,Baseline
H101,2025-05-03,interviewed,3 months
H102,2025-02-23,screened,
H102,2025-03-02,assigned,Home visits by a community nurse
H102,2025-03-09,interviewed,Baseline
H102,2025-09-07,interviewed,6 months
H102,2026-03-09,interviewed,12 months
H103,2025-01-12,screened,
H103,2025-01-19,assigned,Home visits by a community nurse
H103,2025-01-27,interviewed,Baseline
H104,2025-02-09,screened,
H104,2025-02-16,assigned,Usual care
H104,2025-02-28,interviewed,Baseline
H104,2025-08-25,interviewed,6 months
H104,2026-02-27,interviewed,12 months
H105,2025-01-25,screened,
H105,2025-02-01,assigned,Usual care
H105,2025-02-12,interviewed,Baseline
H105,2025-08-05,interviewed,6 months
H105,2026-02-06,interviewed,12 months
H106,2025-01-26,screened,
H106,2025-02-02,assigned,Home visits by a community nurse
H106,2025-02-09,interviewed,Baseline
H106,2025-05-07,interviewed,3 months
H106,2026-02-10,interviewed,12 months
H107,2025-02-08,screened,
H107,2025-02-15,assigned,Usual care
H107,2025-03-01,interviewed,Baseline
H107,2025-08-20,interviewed,6 months
H107,2026-02-23,interviewed,12 months
H108,2025-02-15,screened,
H108,2025-02-22,assigned,Usual care
H108,2025-03-06,interviewed,Baseline
H108,2025-08-28,interviewed,6 months
H108,2026-02-28,interviewed,12 months
H109,2025-02-21,screened,
H109,2025-02-28,assigned,Home visits by a community nurse
H109,2025-03-11,interviewed,Baseline
H109,2025-06-09,interviewed,3 months
H109,2025-09-07,interviewed,6 months
H109,2026-03-03,interviewed,12 months
H110,2025-01-10,screened,
H110,2025-01-17,assigned,Usual care
H110,2025-01-30,interviewed,Baseline
H110,2025-07-24,interviewed,6 months
H111,2025-02-06,screened,
H111,2025-02-13,assigned,Usual care
H111,2025-02-25,interviewed,Baseline
H111,2025-08-12,left,Too unwell to take part
H112,2025-01-31,screened,
H112,2025-02-07,assigned,Home visits by a community nurse
H112,2025-02-16,interviewed,Baseline
H112,2026-02-16,interviewed,12 months
H113,2025-01-24,screened,
H113,2025-01-24,left,Declined to take part
H113,2025-01-24,left,No resident aged 50 or over
H114,2025-02-22,screened,
H114,2025-03-01,assigned,Home visits by a community nurse
H114,2025-03-09,interviewed,Baseline
H114,2025-06-05,interviewed,3 months
H114,2025-09-04,interviewed,6 months
H115,2025-01-17,screened,
H115,2025-01-17,left,Declined to take part
H116,2025-01-30,left,Declined to take part
H117,2025-01-23,screened,
H117,2025-01-30,assigned,Usual care
H117,2025-02-10,interviewed,Baseline
H117,2026-02-03,interviewed,12 months
H118,2025-01-10,screened,
H118,2025-01-17,assigned,Usual care
H118,2025-01-24,interviewed,Baseline
H118,2025-07-20,interviewed,6 months
H118,2026-01-26,interviewed,12 months
H119,2025-03-03,screened,
H119,2025-03-10,assigned,Home visits by a community nurse
H119,2025-03-18,interviewed,Baseline
H120,2025-02-08,left,No contact after six calls
H120,2025-02-08,left,Address vacant or not a dwelling
H121,2025-02-11,screened,
H121,2025-02-18,assigned,Usual care
H121,2025-03-05,interviewed,Baseline
H121,2025-08-27,interviewed,6 months
H121,2026-02-24,interviewed,12 months
H122,2025-02-11,screened,
H122,2025-02-18,assigned,Home visits by a community nurse
H122,2025-03-02,interviewed,Baseline
H122,2025-05-30,interviewed,3 months
H122,2026-02-24,interviewed,12 months
H123,2025-02-06,screened,
H123,2025-02-13,assigned,Home visits by a community nurse
H123,2025-02-21,interviewed,Baseline
H123,2025-05-20,interviewed,3 months
H123,2025-08-20,interviewed,6 months
H123,2026-02-16,interviewed,12 months
H124,2025-01-21,screened,
H124,2025-01-28,assigned,Home visits by a community nurse
H124,2025-02-09,interviewed,Baseline
H124,2025-05-06,interviewed,3 months
H124,2025-08-03,interviewed,6 months
H124,2026-02-03,interviewed,12 months
H125,2025-02-05,screened,
H125,2025-02-12,assigned,Usual care
H125,2025-02-21,interviewed,Baseline
H125,2025-08-22,interviewed,6 months
H125,2026-02-19,interviewed,12 months
H126,2025-02-03,screened,
H126,2025-02-03,left,Declined to take part
H126,2025-02-03,left,No resident aged 50 or over
H127,2025-01-07,screened,
H127,2025-01-14,assigned,Usual care
H127,2025-01-24,interviewed,Baseline
H127,2025-07-23,interviewed,6 months
H127,2026-01-24,interviewed,12 months
H128,2025-02-23,screened,
H128,2025-03-02,assigned,Usual care
H128,2025-03-11,interviewed,Baseline
H128,2026-03-12,interviewed,12 months
H129,2025-02-15,screened,
H129,2025-02-22,assigned,Usual care
H129,2025-03-01,interviewed,Baseline
H129,2025-08-27,interviewed,6 months
H129,2026-03-05,interviewed,12 months
H130,2025-02-12,screened,
H130,2025-02-19,assigned,Usual care
H130,2025-03-04,interviewed,Baseline
H130,2025-08-25,interviewed,6 months
H130,2026-03-02,interviewed,12 months
H131,2025-02-22,screened,
H131,2025-03-01,assigned,Usual care
H131,2025-03-11,interviewed,Baseline
H131,2025-09-06,interviewed,6 months
H131,2026-03-06,interviewed,12 months
H132,2025-01-26,screened,
H132,2025-02-02,assigned,Usual care
H132,2025-02-15,interviewed,Baseline
H132,2025-08-04,interviewed,6 months
H132,2026-02-07,interviewed,12 months
H133,2025-02-07,screened,
H133,2025-02-07,left,No resident aged 50 or over
H133,2025-02-07,left,Declined to take part
H134,2025-03-02,screened,
H134,2025-03-09,assigned,Usual care
H134,2025-03-20,interviewed,Baseline
H134,2025-09-12,interviewed,6 months
H134,2026-03-19,interviewed,12 months
H135,2025-01-29,screened,
H135,2025-02-05,assigned,Home visits by a community nurse
H135,2025-02-20,interviewed,Baseline
H135,2025-05-12,interviewed,3 months
H135,2025-08-12,interviewed,6 months
H136,2025-02-20,screened,
H136,2025-02-20,left,Declined to take part
H137,2025-01-13,screened,
H137,2025-01-20,assigned,Home visits by a community nurse
H137,2025-01-24,left,Too unwell to take part
H138,2025-02-07,screened,
H138,2025-02-14,assigned,Usual care
H138,2025-03-01,interviewed,Baseline
H138,2025-08-22,interviewed,6 months
H138,2026-02-23,interviewed,12 months
H139,2025-01-15,left,Declined to take part
H140,2025-02-15,left,No contact after six calls
H141,2025-02-21,screened,
H141,2025-02-28,assigned,Usual care
H141,2025-03-15,interviewed,Baseline
H141,2025-09-04,interviewed,6 months
H142,2025-02-22,left,No contact after six calls
H143,2025-01-24,screened,
H143,2025-01-31,assigned,Home visits by a community nurse
H143,2025-02-08,interviewed,Baseline
H143,2025-05-06,interviewed,3 months
H143,2025-08-10,interviewed,6 months
H143,2026-02-10,interviewed,12 months
H144,2025-01-22,screened,
H144,2025-01-29,assigned,Home visits by a community nurse
H144,2025-02-11,interviewed,Baseline
H144,2025-08-05,interviewed,6 months
H144,2026-02-07,interviewed,12 months
H145,2025-01-06,screened,
H145,2025-01-13,assigned,Usual care
H145,2025-01-27,interviewed,Baseline
H145,2025-07-20,interviewed,6 months
H146,2025-01-31,left,No contact after six calls
H147,2025-01-13,screened,
H147,2025-01-20,assigned,Usual care
H147,2025-02-02,interviewed,Baseline
H147,2025-07-19,left,Moved out of the study area
H148,2025-01-18,screened,
H148,2025-01-25,assigned,Usual care
H148,2025-02-04,interviewed,Baseline
H148,2025-07-31,interviewed,6 months
H148,2026-02-04,interviewed,12 months
H149,2025-02-07,screened,
H149,2025-02-14,assigned,Home visits by a community nurse
H149,2025-02-23,interviewed,Baseline
H149,2025-05-21,interviewed,3 months
H149,2025-08-17,interviewed,6 months
H150,2025-02-26,screened,
H150,2025-03-05,assigned,Usual care
H150,2025-03-09,left,Withdrew consent
H151,2025-02-14,left,No contact after six calls
H151,2025-02-14,left,Declined to take part
H152,2025-03-04,left,No contact after six calls
H153,2025-01-24,screened,
H153,2025-01-31,assigned,Usual care
H153,2025-02-09,interviewed,Baseline
H153,2025-08-08,interviewed,6 months
H154,2025-02-18,screened,
H154,2025-02-18,left,Declined to take part
H154,2025-02-18,left,No resident aged 50 or over
H155,2025-02-15,screened,
H155,2025-02-22,assigned,Usual care
H155,2025-03-09,interviewed,Baseline
H155,2025-08-21,left,Too unwell to take part
H156,2025-02-18,screened,
H156,2025-02-18,left,Declined to take part
H156,2025-02-18,left,No resident aged 50 or over
H157,2025-02-02,screened,
H157,2025-02-09,assigned,Home visits by a community nurse
H157,2025-02-23,interviewed,Baseline
H157,2025-05-20,interviewed,3 months
H157,2025-08-12,interviewed,6 months
H157,2026-02-18,interviewed,12 months
H158,2025-02-03,screened,
H158,2025-02-10,assigned,Home visits by a community nurse
H158,2025-02-12,assigned,Usual care
H159,2025-02-04,screened,
H159,2025-02-11,assigned,Usual care
H159,2025-04-02,left,Respondent died
H159,2025-08-19,interviewed,6 months
H160,2025-02-05,screened,
H160,2025-02-12,assigned,Home visits by a community nurse
H160,2025-08-20,interviewed,6 months
H160,2025-02-18,interviewed,12 months
