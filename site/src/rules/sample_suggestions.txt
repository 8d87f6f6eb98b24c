CW-001: left metatarsal 4-4 at 7-10;
CW-002: left tibia 3-5 at 11-15;
CW-003: unknown femur 2-2 at 10-14;
CW-004: unknown metatarsal 1-1 at 15-20;
CW-005: midline sacrum 1-1 at 7-10;
CW-006: unknown humerus 2-2 at 13-17;
CW-007: right pubis 5-5 at 14-19;
CW-008: unknown maxilla 2-4 at 7-10;
CW-009: right femur 1-2 at 13-18;
CW-010: right femur 5-5 at 7-11;
CW-011: unknown dentary 5-5 at 14-19;
CW-012: right tibia 4-5 at 14-19;
CW-013: right tibia 1-4 at 2-24;
CW-014: right metatarsal 4-5 at 13-18;
CW-015: unknown femur 3-5 at 15-20;
CW-016:
CW-017: unknown femur 1-2 at 8-11; unknown humerus 1-1 at 12-17;
CW-018: midline sacrum 5-5 at 7-11;
CW-019: unknown tibia 4-4 at 14-19; unknown femur 4-4 at 11-15; unknown humerus 4-4 at 22-24;
CW-020: unknown pubis 4-4 at 2-24; unknown ischium 4-4 at 2-24; unknown humerus 4-4 at 2-24;
CW-021: right metatarsal 3-3 at 17-23;
CW-022: unknown femur 1-1 at 4-6; unknown humerus 1-1 at 7-10;
CW-023: left metatarsal 2-3 at 15-20;
CW-024: unknown metatarsal 2-3 at 11-15;
CW-025: right femur 1-1 at 11-15;
CW-026: right ilium 4-5 at 13-17;
CW-027: unknown humerus 5-5 at 8-11; unknown femur 5-5 at 4-6;
CW-028: unknown metatarsal 4-5 at 4-7;
CW-029: left scapula 3-4 at 11-15;
CW-030: midline sacrum 3-3 at 17-23;
CW-031: right maxilla 2-4 at 4-6;
CW-032: right ilium 1-1 at 7-10;
CW-033: right maxilla 1-1 at 19-24;
CW-034: unknown humerus 3-5 at 12-17; unknown femur 3-5 at 7-9; unknown tibia 3-3 at 17-23;
CW-035: right femur 1-2 at 13-18;
CW-036: unknown femur 1-2 at 14-19;
CW-037: unknown femur 1-3 at 18-24;
CW-038: unknown pubis 3-3 at 18-24;
CW-039: right tibia 4-5 at 7-10;
CW-040: unknown femur 4-4 at 15-20; unknown tibia 4-4 at 18-24;
CW-041: unknown metatarsal 5-5 at 19-24;
CW-042: left metatarsal 4-5 at 15-20;
CW-043: unknown maxilla 4-5 at 10-14;
CW-044: unknown tibia 4-4 at 14-19; unknown femur 4-4 at 11-16; unknown humerus 4-4 at 22-24;
CW-045: unknown femur 1-2 at 14-19;
CW-046: right maxilla 1-1 at 4-6;
CW-047: unknown ischium 3-4 at 14-19; unknown metatarsal 3-4 at 12-16; unknown humerus 3-4 at 11-16;
CW-048: right maxilla 1-1 at 7-11;
CW-049: unknown dentary 1-2 at 18-24;
CW-050: midline sacrum 4-5 at 19-24;
CW-051: unknown tibia 3-5 at 14-18;
CW-052: unknown dentary 3-3 at 14-19; unknown maxilla 3-3 at 8-11;
CW-053: unknown tibia 2-4 at 2-24;
CW-054: right femur 3-5 at 8-11;
CW-055: right metatarsal 1-2 at 13-18;
CW-056: left metatarsal 1-1 at 8-11;
CW-057: left ischium 5-5 at 2-24;
CW-058: unknown tibia 3-3 at 10-14;
CW-059:
CW-060: left pubis 1-5 at 12-17;
CW-061: right humerus 4-5 at 13-18;
CW-062: right humerus 1-3 at 4-6;
CW-063: right ischium 1-2 at 14-19;
CW-064: right pubis 4-5 at 15-20;
CW-065: unknown femur 2-5 at 14-18;
CW-066: right metatarsal 1-1 at 10-14;
CW-067: midline sacrum 1-5 at 14-18;
CW-068: unknown metatarsal 4-5 at 13-18;
CW-069: unknown dentary 1-3 at 13-18;
CW-070: left tibia 1-2 at 2-24;
CW-071: midline sacrum 2-4 at 7-11;
CW-072: unknown humerus 3-3 at 14-19; unknown metatarsal 3-3 at 14-19; unknown tibia 3-3 at 9-12;
CW-073: left femur 3-5 at 12-17;
CW-074: unknown pubis 1-2 at 17-23;
CW-075: unknown femur 4-4 at 14-19; unknown tibia 4-4 at 17-23;
CW-076: left ilium 1-1 at 13-18;
CW-077: unknown metatarsal 1-1 at 14-19;
CW-078: left metatarsal 5-5 at 10-14;
CW-079: right tibia 1-3 at 13-18;
CW-080: unknown femur 4-4 at 7-10; unknown humerus 4-4 at 14-19; unknown metatarsal 4-4 at 14-19;
CW-081: left metatarsal 5-5 at 14-19;
CW-082: left scapula 1-1 at 7-10;
CW-083: midline sacrum 1-2 at 14-19;
CW-084: right metatarsal 1-2 at 7-10;
CW-085: right humerus 3-5 at 19-24;
CW-086: left dentary 5-5 at 18-23;
CW-087: right ischium 3-5 at 4-6;
CW-088: unknown tibia 5-5 at 13-18;
CW-089: midline sacrum 3-3 at 13-17;
CW-090: left ischium 4-4 at 13-18;
CW-091: left scapula 2-5 at 7-10;
CW-092: unknown pubis 4-4 at 13-18; unknown ischium 4-4 at 20-24; unknown humerus 4-4 at 15-21;
CW-093:
CW-094: right ulna 4-5 at 12-17;
CW-095: left femur 1-3 at 15-20;
CW-096: unknown tibia 3-3 at 14-19;
CW-097: unknown pubis 1-1 at 14-19; unknown ischium 1-1 at 16-21;
CW-098: right ulna 5-5 at 7-10;
CW-099: right ilium 2-5 at 7-10;
CW-100: right ilium 4-4 at 10-14;
CW-101: unknown ischium 1-3 at 14-19; unknown pubis 1-1 at 12-17;
CW-102: left tibia 1-5 at 4-6;
CW-103: left dentary 1-4 at 10-14;
CW-104: midline sacrum 2-2 at 13-17;
CW-105: unknown maxilla 3-4 at 13-17; unknown dentary 3-4 at 18-24;
CW-106: unknown humerus 4-4 at 11-15; unknown metatarsal 4-4 at 11-15; unknown ulna 4-4 at 18-24;
CW-107: unknown ilium 3-5 at 14-19;
CW-108:
CW-109: midline sacrum 3-5 at 15-20;
CW-110: unknown tibia 1-4 at 18-24;
CW-111: right dentary 1-1 at 13-18;
CW-112: unknown ulna 1-2 at 14-19;
CW-113: left femur 4-5 at 18-24;
CW-114: unknown tibia 1-1 at 14-19;
CW-115: left femur 1-1 at 14-19;
CW-116: unknown pubis 5-5 at 18-24;
CW-117: right ulna 1-4 at 7-10;
CW-118: unknown metatarsal 1-1 at 7-10;
CW-119: left ilium 1-3 at 4-7;
CW-120: unknown ilium 4-4 at 2-24;
CW-121: left femur 1-1 at 12-17;
CW-122: unknown femur 2-3 at 13-18; unknown tibia 3-3 at 23-24;
CW-123: unknown maxilla 1-3 at 10-14;
CW-124: right metatarsal 4-5 at 15-20;
CW-125: left femur 5-5 at 13-18;
CW-126: unknown humerus 3-5 at 11-15; unknown femur 3-5 at 6-8;
CW-127: unknown tibia 4-4 at 8-11; unknown metatarsal 4-4 at 13-17; unknown humerus 4-4 at 12-17;
CW-128: unknown femur 3-3 at 10-14; unknown tibia 3-3 at 13-18; unknown metatarsal 3-3 at 20-24;
CW-129: unknown pubis 1-3 at 14-19;
CW-130: right metatarsal 5-5 at 10-14;
CW-131: left humerus 1-3 at 4-6;
CW-132: right dentary 2-2 at 14-18;
CW-133: right ischium 2-2 at 4-6;
CW-134: unknown ulna 3-4 at 15-20; unknown ischium 3-4 at 10-14; unknown metatarsal 3-4 at 9-13;
CW-135: right femur 2-4 at 4-6;
CW-136: unknown ilium 5-5 at 7-10;
CW-137: right maxilla 3-5 at 18-24;
CW-138: left dentary 1-2 at 15-20;
CW-139: unknown metatarsal 4-5 at 7-11; unknown humerus 4-4 at 11-16; unknown ulna 4-4 at 19-24;
CW-140: unknown femur 4-4 at 13-18; unknown tibia 4-4 at 16-22; unknown pubis 4-4 at 22-24;
CW-141: right maxilla 5-5 at 4-6;
CW-142: left ilium 4-5 at 7-10;
CW-143: right ilium 1-5 at 14-19;
CW-144: unknown femur 1-2 at 18-24;
CW-145: left femur 3-5 at 4-7;
CW-146: unknown maxilla 1-2 at 2-24;
CW-147: unknown ilium 5-5 at 10-14;
CW-148:
CW-149: right pubis 1-5 at 8-11;
CW-150: unknown femur 1-1 at 13-18; unknown humerus 1-1 at 22-24;
CW-151: unknown metatarsal 4-4 at 19-24; unknown pubis 4-4 at 16-21; unknown tibia 4-4 at 11-16;
CW-152: unknown humerus 1-1 at 13-18;
CW-153: right tibia 1-3 at 7-10;
CW-154: left ilium 1-5 at 14-19;
CW-155: unknown femur 3-3 at 14-19; unknown tibia 3-3 at 17-23;
CW-156: unknown ilium 1-3 at 7-10;
CW-157: midline sacrum 4-5 at 13-18;
CW-158: right tibia 1-2 at 11-15;
CW-159: midline sacrum 2-2 at 19-24;
CW-160: unknown metatarsal 2-3 at 7-10;
CW-161:
CW-162: unknown metatarsal 2-2 at 2-24; unknown pubis 2-2 at 2-24;
CW-163: unknown humerus 5-5 at 4-6;
CW-164: left scapula 1-2 at 10-14;
CW-165: unknown femur 5-5 at 14-19;
CW-166: left metatarsal 1-1 at 4-6;
CW-167: right femur 3-5 at 19-24;
CW-168: left tibia 5-5 at 19-24;
CW-169: unknown ilium 2-2 at 14-19;
CW-170: unknown scapula 3-5 at 2-24;
CW-171: unknown tibia 5-5 at 7-10;
CW-172: right humerus 4-4 at 4-6;
CW-173: right tibia 5-5 at 14-20;
CW-174: unknown femur 2-2 at 13-18;
CW-175: left femur 3-5 at 10-14;
CW-176: unknown humerus 2-3 at 14-18;
CW-177: right ilium 4-4 at 7-10;
CW-178: right ilium 1-1 at 11-15;
CW-179: right tibia 5-5 at 14-18;
CW-180: unknown dentary 4-5 at 14-19;
CW-181: left femur 1-2 at 4-6;
CW-182: unknown tibia 1-2 at 11-15;
CW-183: unknown scapula 1-3 at 18-24;
CW-184: unknown ulna 1-2 at 13-17;
CW-185: right metatarsal 3-3 at 13-17;
CW-186: unknown metatarsal 3-3 at 7-10;
CW-187: midline sacrum 1-1 at 14-19;
CW-188: right femur 1-3 at 7-10;
CW-189: midline sacrum 1-1 at 13-18;
CW-190: unknown pubis 2-2 at 14-19; unknown metatarsal 2-2 at 17-23;
CW-191: right maxilla 5-5 at 7-10;
CW-192: unknown scapula 4-5 at 18-24;
CW-193: left ilium 5-5 at 4-6;
CW-194: left dentary 3-5 at 14-19;
CW-195: left dentary 5-5 at 11-15;
CW-196: left maxilla 3-5 at 13-17;
CW-197: unknown humerus 1-2 at 10-14;
CW-198: right ischium 1-1 at 4-7;
CW-199: midline sacrum 1-1 at 19-24;
CW-200: left ilium 4-4 at 4-7;
