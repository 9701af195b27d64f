household,line,problem
H158,634,"assigned to ""Usual care"" on 2025-02-12, but also assigned to ""Home visits by a community nurse"" on 2025-02-10 (line 633)"
H159,638,"interviewed at ""6 months"" on 2025-08-19, after leaving on 2025-04-02 (line 637)"
H160,642,"interviewed at ""12 months"" on 2025-02-18, before being interviewed at ""6 months"" on 2025-08-20 (line 641)"
