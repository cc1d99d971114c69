RASCÃ‘çs©l-|JêeRh^—DCall‚ å×`dÀt%Á²®ƒl-ôaRhFBudget8ÊZƒ­B†Ç„¸±qYˆú›VQÂÇ±bÀ/ßÀßkUQxQ9“<‚ªáÈPMÊàDCall‚ å×`bÀt%ƒ­B†Ç„¸±qYˆú›yQÂÇ±bÀ/ßÀßkUQšQ9“<‚ªáÈàPMÊLFono, SÄmoa‚ å×`bÀt%ƒ­B†Ç„¸±qYˆú›¬QÁ(çé¸QÔQðQR¸Q%R9“‚ªáÈààEAudit‚ å×fÙ(ÎÀÆgy.ÎÀt%¹9ÎÁ²®ƒl-ôaRhEAuditú5Î<`ƒ­B†ÇŸ„¸±qYˆú›'RÁ í'R,R99<‚ªáÈààDRent‚ å×``ƒ­B†Ç„¸±qYˆú›8<ÂZ+Á²Å8.<‚ªáÈààGPayroll‚ å×``ƒ­B†Ç„¸±qYˆú›ÀRÂZ+À†mÞRûR<‚ªáÈààEBoard‚ å×``ƒ­B†Ç„¸±qYˆú›üRÂZ+Â¡ëÀn®S8S<‚ªáÈààFDrinks‚ å×``ƒ­B†Ç„¸±qYˆú›9SÂZ+Áø»ÀŸRSuS<‚ªáÈààEWatch‚ å×``ƒ­B†Ç„¸±qYˆú›vSÂÇ±cÀ­QÀâ<ÀËDqS{S<‚ªáÈàà