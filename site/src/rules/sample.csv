number,note,width_mm,status,bone,side,first_portion,last_portion,min_length_m,max_length_m
CW-001,"Left metatarsal III, lower shaft. Beetle borings.",31,confirmed,metatarsal,left,4,4,3.5,5
CW-002,"Left tibia, midshaft to malleoli.",149,,,,,,,
CW-003,"Limb bone, fourth trochanter.",100,,,,,,,
CW-004,"Limb bone, ankle end. Bite marks.",119,,,,,,,
CW-005,"Sacrum, first sacral. In a hard nodule.",139,confirmed,sacrum,midline,1,1,3.5,5
CW-006,"Limb bone, deltopectoral crest. In a hard nodule.",109,confirmed,humerus,unknown,2,2,6.5,8.5
CW-007,"Right pubis, boot. Crushed.",266,confirmed,pubis,right,5,5,7,9.5
CW-008,"Right? maxilla, nasal process to rear tooth row. Sun-cracked.",107,,,,,,,
CW-009,"Right femur, head and fourth trochanter.",207,confirmed,femur,right,1,2,6.5,9
CW-010,"Right femur, condyles.",112,confirmed,femur,right,5,5,3.5,5.5
CW-011,"Dentary, rear plate.",141,confirmed,dentary,unknown,5,5,7,9.5
CW-012,"Right tibia, lower shaft and malleoli.",196,confirmed,tibia,right,4,5,7,9.5
CW-013,"Right tibia, malleoli missing. Fresh break. Too split to measure.",,,,,,,,
CW-014,"Right metatarsal III, lower shaft and ligament pits.",87,confirmed,metatarsal,right,4,5,6.5,9
CW-015,Femur? Midshaft to condyles.,217,,,,,,,
CW-016,Weathered scrap.,,,,,,,,
CW-017,"Limb bone, head and fourth trochanter. Trampled.",120,,,,,,,
CW-018,"Sacrum, fifth sacral.",135,confirmed,sacrum,midline,5,5,3.5,5.5
CW-019,"Limb bone, lower shaft.",96,confirmed,tibia,unknown,4,4,7,9.5
CW-020,"Hip bone, lower shaft. Too split to measure.",,,,,,,,
CW-021,"Right metatarsal III, midshaft. Sun-cracked.",66,,,,,,,
CW-022,"Right? femur, head.",68,,,,,,,
CW-023,"Left metatarsal III, upper shaft and midshaft.",71,,,,,,,
CW-024,Metatarsal III? Upper shaft and midshaft. Glued in the field.,51,,,,,,,
CW-025,"Right femur, head. Crushed.",171,,,,,,,
CW-026,"Right ilium, ischial peduncle and rear blade.",250,confirmed,ilium,right,4,5,6.5,8.5
CW-027,"Limb bone, condyles. Abraded by water.",64,,,,,,,
CW-028,"Left? metatarsal III, lower shaft and ligament pits.",31,,,,,,,
CW-029,"Left scapula, lower blade and upper blade.",73,,,,,,,
CW-030,"Fused vertebrae, third sacral.",325,,,,,,,
CW-031,"Right maxilla, nasal process to rear tooth row. Sun-cracked.",64,,,,,,,
CW-032,"Right ilium, front blade.",114,confirmed,ilium,right,1,1,3.5,5
CW-033,"Right maxilla, snout end.",151,,,,,,,
CW-034,"Limb bone, midshaft to condyles. Iron-stained.",100,confirmed,humerus,unknown,3,5,6,8.5
CW-035,"Right femur, head and fourth trochanter. Iron-stained.",207,confirmed,femur,right,1,2,6.5,9
CW-036,"Femur, head and fourth trochanter.",214,confirmed,femur,unknown,1,2,7,9.5
CW-037,"Right? femur, head to midshaft.",278,,,,,,,
CW-038,"Hip bone, apron.",98,,,,,,,
CW-039,"Right tibia, lower shaft and malleoli.",98,confirmed,tibia,right,4,5,3.5,5
CW-040,"Limb bone, lower shaft.",123,,,,,,,
CW-041,"Limb bone, ligament pits.",124,,,,,,,
CW-042,"Left metatarsal III, lower shaft and ligament pits.",98,,,,,,,
CW-043,"Maxilla, rear tooth row and jugal process. Iron-stained.",72,,,,,,,
CW-044,"Limb bone, lower shaft.",98,,,,,,,
CW-045,"Femur, head and fourth trochanter. Abraded by water.",212,,,,,,,
CW-046,"Right maxilla, snout end. Crushed.",34,,,,,,,
CW-047,Ischium? Midshaft and lower shaft.,51,confirmed,ischium,unknown,3,4,7,9.5
CW-048,"Right maxilla, snout end. Sun-cracked.",62,,,,,,,
CW-049,"Dentary, symphysis and front tooth row.",112,,,,,,,
CW-050,"Fused vertebrae, fourth sacral and fifth sacral.",345,,,,,,,
CW-051,"Tibia, midshaft to malleoli. In a hard nodule.",189,confirmed,tibia,unknown,3,5,7,9
CW-052,"Jaw, mid tooth row. Iron-stained.",86,confirmed,dentary,unknown,3,3,7,9.5
CW-053,Tibia? Fibular crest to lower shaft. Iron-stained. Too split to measure.,,,,,,,,
CW-054,"Right femur, midshaft to condyles.",114,,,,,,,
CW-055,"Right metatarsal III, ankle end and upper shaft.",107,confirmed,metatarsal,right,1,2,6.5,9
CW-056,"Left metatarsal III, ankle end. Beetle borings.",63,,,,,,,
CW-057,"Left ischium, foot. Too split to measure.",,,,,,,,
CW-058,"Tibia, midshaft.",61,,,,,,,
CW-059,Rounded pebble of bone.,,,,,,,,
CW-060,"Left pubis, complete.",236,confirmed,pubis,left,1,5,6,8.5
CW-061,"Right humerus, lower shaft and condyles.",109,,,,,,,
CW-062,"Right humerus, head to midshaft.",42,,,,,,,
CW-063,"Right ischium, hip plate and obturator process. Abraded by water.",195,,,,,,,
CW-064,"Right pubis, lower shaft and boot.",279,,,,,,,
CW-065,"Right? femur, lacks the head.",199,,,,,,,
CW-066,"Right metatarsal III, ankle end.",85,,,,,,,
CW-067,"Sacrum, complete.",256,,,,,,,
CW-068,"Left? metatarsal III, lower shaft and ligament pits.",88,,,,,,,
CW-069,"Dentary, symphysis to mid tooth row.",82,,,,,,,
CW-070,"Left tibia, cnemial crest and fibular crest. In a hard nodule. Too split to measure.",,,,,,,,
CW-071,"Sacrum, second sacral to fourth sacral.",144,,,,,,,
CW-072,"Limb bone, midshaft.",53,,,,,,,
CW-073,"Left femur, midshaft to condyles. Fresh break.",182,,,,,,,
CW-074,"Right? pubis, hip plate and upper shaft. Bite marks.",268,,,,,,,
CW-075,"Limb bone, lower shaft.",121,,,,,,,
CW-076,"Left ilium, front blade.",218,,,,,,,
CW-077,Metatarsal III? Ankle end. Abraded by water.,112,,,,,,,
CW-078,"Left metatarsal III, ligament pits.",67,,,,,,,
CW-079,"Right tibia, cnemial crest to midshaft. Fresh break.",214,,,,,,,
CW-080,Femur? Lower shaft.,61,,,,,,,
CW-081,"Left metatarsal III, ligament pits. Sun-cracked.",91,,,,,,,
CW-082,"Left scapula, glenoid.",100,,,,,,,
CW-083,"Sacrum, first sacral and second sacral. Fresh break.",269,,,,,,,
CW-084,"Right metatarsal III, ankle end and upper shaft.",60,,,,,,,
CW-085,"Right humerus, midshaft to condyles.",149,,,,,,,
CW-086,"Left dentary, rear plate. Glued in the field.",179,,,,,,,
CW-087,"Right ischium, midshaft to foot.",31,,,,,,,
CW-088,"Left? tibia, malleoli.",188,,,,,,,
CW-089,"Fused vertebrae, third sacral. Abraded by water.",238,,,,,,,
CW-090,"Left ischium, lower shaft.",43,,,,,,,
CW-091,"Left scapula, neck to blade tip.",77,,,,,,,
CW-092,"Hip bone, lower shaft. In a hard nodule.",67,,,,,,,
CW-093,Chips from the screen wash.,,,,,,,,
CW-094,"Right ulna, lower shaft and wrist end.",52,,,,,,,
CW-095,"Left femur, head to midshaft. Abraded by water.",226,,,,,,,
CW-096,"Tibia, midshaft.",83,,,,,,,
CW-097,Pubis? Hip plate.,220,,,,,,,
CW-098,"Right ulna, wrist end.",31,,,,,,,
CW-099,"Right ilium, lacks the front blade. Bite marks.",162,,,,,,,
CW-100,"Right ilium, ischial peduncle. Sun-cracked.",200,,,,,,,
CW-101,"Hip bone, hip plate to midshaft.",192,,,,,,,
CW-102,"Left tibia, complete.",69,,,,,,,
CW-103,"Left dentary, rear plate missing.",78,,,,,,,
CW-104,"Fused vertebrae, second sacral. Abraded by water.",237,,,,,,,
CW-105,"Jaw, mid tooth row and rear tooth row. Fresh break.",141,,,,,,,
CW-106,"Limb bone, lower shaft.",47,,,,,,,
CW-107,"Ilium, acetabulum to rear blade. Glued in the field.",286,,,,,,,
CW-108,"Spongy lump, surface gone.",,,,,,,,
CW-109,"Sacrum, third sacral to fifth sacral.",281,,,,,,,
CW-110,"Tibia, cnemial crest to lower shaft.",295,,,,,,,
CW-111,"Right dentary, symphysis. Trampled.",83,,,,,,,
CW-112,"Ulna, olecranon and coronoid process.",87,,,,,,,
CW-113,"Left femur, lower shaft and condyles. Trampled.",265,,,,,,,
CW-114,"Left? tibia, cnemial crest. Sun-cracked.",221,,,,,,,
CW-115,"Left femur, head.",212,,,,,,,
CW-116,"Hip bone, boot.",344,,,,,,,
CW-117,"Right ulna, olecranon to lower shaft. Beetle borings.",45,,,,,,,
CW-118,"Metatarsal III, ankle end.",60,,,,,,,
CW-119,"Left ilium, front blade to acetabulum. Sun-cracked.",101,,,,,,,
CW-120,"Hip bone, ischial peduncle. Sun-cracked. Too split to measure.",,,,,,,,
CW-121,"Left femur, head. Glued in the field.",191,,,,,,,
CW-122,"Limb bone, fourth trochanter and midshaft.",131,,,,,,,
CW-123,"Maxilla, snout end to mid tooth row. Fresh break.",148,,,,,,,
CW-124,"Right metatarsal III, lower shaft and ligament pits. Trampled.",98,,,,,,,
CW-125,"Left femur, condyles.",198,,,,,,,
CW-126,"Left? humerus, midshaft to condyles.",87,,,,,,,
CW-127,Tibia? Lower shaft.,54,,,,,,,
CW-128,Femur? Midshaft.,76,,,,,,,
CW-129,"Left? pubis, hip plate to apron.",213,,,,,,,
CW-130,"Right metatarsal III, ligament pits.",69,,,,,,,
CW-131,"Left humerus, head to midshaft.",41,,,,,,,
CW-132,"Right dentary, front tooth row. Sun-cracked.",80,,,,,,,
CW-133,"Right ischium, obturator process. Glued in the field.",37,,,,,,,
CW-134,"Left? ulna, midshaft and lower shaft. Bite marks.",39,,,,,,,
CW-135,"Right femur, fourth trochanter to lower shaft. Sun-cracked.",43,,,,,,,
CW-136,"Ilium, rear blade. Abraded by water.",77,,,,,,,
CW-137,"Right maxilla, mid tooth row to jugal process.",198,,,,,,,
CW-138,"Left dentary, symphysis and front tooth row.",94,,,,,,,
CW-139,"Limb bone, lower shaft and ligament pits.",51,,,,,,,
CW-140,"Limb bone, lower shaft.",113,,,,,,,
CW-141,"Right maxilla, jugal process. Bite marks.",20,,,,,,,
CW-142,"Left ilium, ischial peduncle and rear blade. Beetle borings.",140,,,,,,,
CW-143,"Right ilium, complete. Crushed.",302,,,,,,,
CW-144,"Limb bone, head and fourth trochanter.",274,,,,,,,
CW-145,"Left femur, midshaft to condyles.",67,,,,,,,
CW-146,"Jaw, snout end and nasal process. Too split to measure.",,,,,,,,
CW-147,"Hip bone, rear blade.",105,,,,,,,
CW-148,Splinter of dense bone.,,,,,,,,
CW-149,"Right pubis, complete.",149,,,,,,,
CW-150,Femur? Head.,206,,,,,,,
CW-151,"Right? metatarsal III, lower shaft.",80,,,,,,,
CW-152,"Humerus, head.",126,,,,,,,
CW-153,"Right tibia, cnemial crest to midshaft. Crushed.",116,,,,,,,
CW-154,"Left ilium, complete. Beetle borings.",313,,,,,,,
CW-155,"Limb bone, midshaft.",101,,,,,,,
CW-156,Ilium? Front blade to acetabulum. Trampled.,163,,,,,,,
CW-157,"Sacrum, fourth sacral and fifth sacral.",238,,,,,,,
CW-158,"Right tibia, cnemial crest and fibular crest.",173,,,,,,,
CW-159,"Sacrum, second sacral.",353,,,,,,,
CW-160,"Metatarsal III, upper shaft and midshaft.",36,,,,,,,
CW-161,Rib or gastralium.,,,,,,,,
CW-162,"Limb bone, upper shaft. Too split to measure.",,,,,,,,
CW-163,"Humerus, condyles. Sun-cracked.",36,,,,,,,
CW-164,"Left scapula, glenoid and neck. Trampled.",143,,,,,,,
CW-165,"Limb bone, condyles.",202,,,,,,,
CW-166,"Left metatarsal III, ankle end.",36,,,,,,,
CW-167,"Right femur, midshaft to condyles.",275,,,,,,,
CW-168,"Left tibia, malleoli.",260,,,,,,,
CW-169,"Hip bone, pubic peduncle.",317,,,,,,,
CW-170,"Left? scapula, lower blade to blade tip. Too split to measure.",,,,,,,,
CW-171,"Tibia, malleoli.",102,,,,,,,
CW-172,"Right humerus, lower shaft.",20,,,,,,,
CW-173,"Right tibia, malleoli.",202,,,,,,,
CW-174,"Left? femur, fourth trochanter.",131,,,,,,,
CW-175,"Left femur, midshaft to condyles. Iron-stained.",156,,,,,,,
CW-176,Humerus? Deltopectoral crest and midshaft. Bite marks.,115,,,,,,,
CW-177,"Right ilium, ischial peduncle. Crushed.",150,,,,,,,
CW-178,"Right ilium, front blade. Trampled.",172,,,,,,,
CW-179,"Right tibia, malleoli.",189,,,,,,,
CW-180,"Dentary, rear tooth row and rear plate.",144,,,,,,,
CW-181,"Left femur, head and fourth trochanter. Crushed.",69,,,,,,,
CW-182,"Tibia, cnemial crest and fibular crest. Trampled.",172,,,,,,,
CW-183,"Scapula, glenoid to lower blade. Iron-stained.",253,,,,,,,
CW-184,"Limb bone, olecranon and coronoid process.",80,,,,,,,
CW-185,"Right metatarsal III, midshaft.",49,,,,,,,
CW-186,"Metatarsal III, midshaft. Crushed.",29,,,,,,,
CW-187,"Sacrum, first sacral.",258,,,,,,,
CW-188,"Right femur, head to midshaft.",112,,,,,,,
CW-189,"Fused vertebrae, first sacral.",248,,,,,,,
CW-190,"Hip bone, upper shaft. In a hard nodule.",82,,,,,,,
CW-191,"Right maxilla, jugal process. Crushed.",32,,,,,,,
CW-192,Scapula? Upper blade and blade tip. Abraded by water.,193,,,,,,,
CW-193,"Left ilium, rear blade.",45,,,,,,,
CW-194,"Left dentary, mid tooth row to rear plate. Glued in the field.",142,,,,,,,
CW-195,"Left dentary, rear plate. Fresh break.",111,,,,,,,
CW-196,"Left maxilla, mid tooth row to jugal process.",140,,,,,,,
CW-197,"Humerus, head and deltopectoral crest. In a hard nodule.",97,,,,,,,
CW-198,"Right ischium, hip plate. In a hard nodule.",64,,,,,,,
CW-199,"Sacrum, first sacral. Fresh break.",343,,,,,,,
CW-200,"Left ilium, ischial peduncle.",91,,,,,,,
