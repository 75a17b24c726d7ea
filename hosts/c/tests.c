// Tests the library as a C program sees it, with its own check of the rules.
#include <stdio.h>
#include <stdlib.h>
#include <string.h>
#include "brickwall.h"

#define EXPECT(condition) \
  do { \
    if (!(condition)) { \
      printf("FAILED at line %d: %s\n", __LINE__, #condition); \
      exit(1); \
    } \
  } while (0)

static brickwall_Face stretchers[] = {brickwall_Face_stretcher};
static brickwall_Face headers[] = {brickwall_Face_header};
static brickwall_Face both[] = {brickwall_Face_header, brickwall_Face_stretcher};

enum { STRETCHER_BOND, ENGLISH_BOND, FLEMISH_BOND, BOND_COUNT };

static brickwall_Course bonds[BOND_COUNT][2] = {
  [STRETCHER_BOND] = {{{stretchers, 1, 0}, 0}, {{stretchers, 1, 0}, 6}},
  [ENGLISH_BOND] = {{{headers, 1, 0}, 0}, {{stretchers, 1, 0}, 9}},
  [FLEMISH_BOND] = {{{both, 2, 0}, 0}, {{both, 2, 0}, 9}},
};

static brickwall_Wall make_wall(int bond, int64_t length, int64_t height, brickwall_Opening *openings, size_t count) {
  return (brickwall_Wall){
    .length = length,
    .height = height,
    .openings = {openings, count, 0},
    .brick = {.length = 215, .width = 102, .height = 65},
    .pattern = {bonds[bond], 2, 0},
    .vertical_joint = {.min = 8, .ideal = 10, .max = 12},
    .bed_joint = {.min = 8, .ideal = 10, .max = 12},
    .min_piece = 65,
    .min_offset = 40,
    .saw_kerf = 3,
  };
}

// Returns 400 windows, which take up the longest wall that's allowed.
static brickwall_OpeningList kilometer_of_windows(void) {
  static brickwall_Opening windows[400];
  for (int i = 0; i < 400; i++) {
    windows[i] = (brickwall_Opening){.x = 700 + 2497 * i, .y = 900, .width = 1200, .height = 1200, .is_fixed = true};
  }
  return (brickwall_OpeningList){windows, 400, 0};
}

// The same numbers on every machine, unlike rand().
static int64_t between(int64_t low, int64_t high) {
  static uint64_t state = 1;
  state = state * 6364136223846793005u + 1442695040888963407u;
  return low + (int64_t)(state >> 33) % (high - low + 1);
}

static bool is_gap(brickwall_Misfit misfit) {
  return misfit.kind == brickwall_MisfitKind_sliver || misfit.kind == brickwall_MisfitKind_no_bond;
}

static void expect_rules(const brickwall_Wall *wall, const brickwall_Plan *plan) {
  // For each millimeter, one more than the last row that had a joint there.
  size_t *joint_rows = calloc((size_t)wall->length, sizeof *joint_rows);
  EXPECT(joint_rows);
  size_t gaps = 0;
  for (size_t r = 0; r < plan->rows.size; r++) {
    const brickwall_Part *first = plan->rows.data[r].parts.data, *end = first + plan->rows.data[r].parts.size;
    int64_t x = 0;
    for (const brickwall_Part *part = first; part < end; x += part++->length) {
      EXPECT(part->x == x);
      if (part->kind == brickwall_PartKind_gap) {
        gaps++;
      } else if (part->kind == brickwall_PartKind_joint) {
        EXPECT(part->length >= wall->vertical_joint.min && part->length <= wall->vertical_joint.max);
        if (wall->min_offset == 0) continue;  // That means no rule.
        for (int64_t near = x - wall->min_offset; near < x + part->length + wall->min_offset; near++) {
          EXPECT(r == 0 || near < 0 || near >= wall->length || joint_rows[near] != r);
        }
      } else if (part->kind == brickwall_PartKind_end) {
        EXPECT(part->length == wall->brick.width && (part == first || part + 1 == end));
      } else if (part->kind != brickwall_PartKind_opening) {
        EXPECT(part->length >= wall->min_piece && part->length <= wall->brick.length);
      }
    }
    EXPECT(x == wall->length);

    for (const brickwall_Part *part = first; part < end; part++) {
      if (part->kind != brickwall_PartKind_joint) continue;
      for (int64_t i = 0; i < part->length; i++) joint_rows[part->x + i] = r + 1;
    }
  }

  for (size_t i = 0; i < plan->misfits.size; i++) gaps -= is_gap(plan->misfits.data[i]);
  EXPECT(gaps == 0);
  free(joint_rows);
}

// Sets out a wall that has to be accepted, and checks that it keeps the rules. Drop the plan after.
static brickwall_Plan set_out(const brickwall_Wall *wall) {
  brickwall_PlanOrProblem made = brickwall_set_out(wall);
  EXPECT(made.kind == brickwall_PlanOrProblem_ok);
  expect_rules(wall, &made.ok);
  return made.ok;
}

// Does the same for a suggestion.
static brickwall_Suggestion suggest(const brickwall_Wall *wall, int64_t max_shift) {
  brickwall_SuggestionOrProblem found = brickwall_suggest_shifts(wall, max_shift);
  EXPECT(found.kind == brickwall_SuggestionOrProblem_ok);
  expect_rules(wall, &found.ok.plan);
  return found.ok;
}

// Sets out the wall, and expects something more of its plan than the rules.
static void check_wall(const brickwall_Wall *wall, void expect(const brickwall_Wall *, const brickwall_Plan *)) {
  brickwall_Plan plan = set_out(wall);
  expect(wall, &plan);
  brickwall_drop_Plan(&plan);
}

// Sets out the wall, and returns how many misfits it has.
static size_t count_misfits(const brickwall_Wall *wall) {
  brickwall_Plan plan = set_out(wall);
  size_t misfits = plan.misfits.size;
  brickwall_drop_Plan(&plan);
  return misfits;
}

static void expect_no_gaps(const brickwall_Wall *wall, const brickwall_Plan *plan) {
  (void)wall;
  for (size_t i = 0; i < plan->misfits.size; i++) EXPECT(!is_gap(plan->misfits.data[i]));
}

static void test_random_walls_keep_the_rules(void) {
  for (int i = 0; i < 150; i++) {
    brickwall_Opening openings[3];
    int64_t x = 0;
    for (int k = 0; k < 3; k++) {
      openings[k] = (brickwall_Opening){.is_fixed = true};
      openings[k].x = x + between(0, 1200);
      openings[k].y = between(0, 1100);
      openings[k].width = between(300, 1500);
      openings[k].height = between(300, 1200);
      x = openings[k].x + openings[k].width;
    }

    brickwall_Wall wall = make_wall(i % BOND_COUNT, x + between(0, 1200), 2400, openings, 3);
    wall.min_piece = between(30, 102);
    wall.min_offset = between(1, i % BOND_COUNT == STRETCHER_BOND ? 102 : 46);
    brickwall_Plan plan = set_out(&wall);
    brickwall_drop_Plan(&plan);
  }
}

// Returns a house wall with one to four doors and windows, whose sills and heads suit the rows. They
// and the piers are at least 450 mm wide.
static brickwall_Wall random_house(int bond, brickwall_Opening openings[4]) {
  size_t count = (size_t)between(1, 4);
  int64_t x = between(450, 1500);
  for (size_t k = 0; k < count; k++) {
    openings[k] = (brickwall_Opening){.x = x, .is_fixed = true};
    openings[k].y = 150 * between(0, 9);
    openings[k].width = between(450, 1800);
    openings[k].height = 75 * between(26, 28) - openings[k].y;
    x += openings[k].width + between(450, 1500);
  }
  return make_wall(bond, x, 2400, openings, count);
}

static void test_house_walls_in_stretcher_bond_have_no_misfits(void) {
  for (int i = 0; i < 1000; i++) {
    brickwall_Opening openings[4];
    brickwall_Wall wall = random_house(STRETCHER_BOND, openings);
    wall.min_piece = i % 2 ? 102 : 65;
    wall.min_offset = i % 2 ? 56 : 75;
    EXPECT(count_misfits(&wall) == 0);
  }
}

// Fills the wall's length with openings between two heights. They and the piers are at least 450 mm
// wide, and often hardly more, since those leave the joints least room.
static void add_storey(brickwall_Wall *wall, int64_t bottom, int64_t top) {
  int64_t widest_pier = between(0, 1) ? 1500 : between(450, 600), widest = between(0, 1) ? 1800 : between(450, 600);
  for (int64_t x = 0;;) {
    brickwall_Opening next = {.x = x + between(450, widest_pier), .y = bottom, .height = top - bottom, .is_fixed = true};
    next.width = between(450, widest);
    x = next.x + next.width;
    if (x + 450 > wall->length) return;
    wall->openings.data[wall->openings.size++] = next;
  }
}

static void test_two_storeys_in_stretcher_bond_have_no_gaps(void) {
  static brickwall_Opening openings[2 * 30000 / 900];
  for (int i = 0; i < 1000; i++) {
    int64_t band = between(100, 900), length = i < 10 ? 30000 : between(1350, 9000);
    brickwall_Wall wall = make_wall(STRETCHER_BOND, length, band + 1200 + between(300, 900), openings, 0);
    add_storey(&wall, between(0, 1) ? 0 : between(0, band - 1), band);
    add_storey(&wall, band + 1200, wall.height - (between(0, 1) ? 0 : between(0, 299)));
    wall.min_piece = i % 2 ? 102 : 65;
    wall.min_offset = i % 2 ? 56 : 75;
    check_wall(&wall, expect_no_gaps);
  }
}

static void test_a_fixed_opening_stays_and_its_misfit_is_reported(void) {
  brickwall_Opening doors[] = {
    {.x = 40, .y = 0, .width = 910, .height = 2100, .is_fixed = true},
    {.x = 2000, .y = 0, .width = 910, .height = 2100, .is_fixed = false},
  };
  brickwall_Wall wall = make_wall(STRETCHER_BOND, 2950, 2400, doors, 2);
  EXPECT(count_misfits(&wall) == 2 * 28);

  brickwall_Suggestion found = suggest(&wall, 30);
  EXPECT(found.shifts.data[0].dx == 0 && found.openings.data[0].x == 40);
  EXPECT(found.shifts.data[1].dx >= -30 && found.shifts.data[1].dx <= -25);
  EXPECT(doors[1].x == 2000);
  EXPECT(found.plan.misfits.size == 28);
  for (size_t i = 0; i < 28; i++) {
    brickwall_Misfit misfit = found.plan.misfits.data[i];
    EXPECT(misfit.kind == brickwall_MisfitKind_sliver && misfit.x == 0 && misfit.width == 40);
  }
  brickwall_drop_Suggestion(&found);
}

static void test_a_bad_wall_is_refused_with_a_reason(void) {
  brickwall_Opening outside = {.x = INT64_MAX, .y = 0, .width = 910, .height = 2100, .is_fixed = false};
  brickwall_Wall wall = make_wall(STRETCHER_BOND, 3000, 2400, &outside, 1);
  brickwall_PlanOrProblem made = brickwall_set_out(&wall);
  EXPECT(made.kind == brickwall_PlanOrProblem_failed);
  EXPECT(made.failed.kind == brickwall_Problem_bad_opening && made.failed.bad_opening == 0);

  const char *expected = "opening 1 is empty, or isn't inside the wall";
  brickwall_Text reason = brickwall_describe(&made.failed);
  EXPECT(reason.size == strlen(expected) && memcmp(reason.data, expected, reason.size) == 0);
  brickwall_drop_Text(&reason);

  made = brickwall_set_out(&(brickwall_Wall){0});
  EXPECT(made.kind == brickwall_PlanOrProblem_failed && made.failed.kind == brickwall_Problem_bad_wall_size);
}

static void test_extreme_sizes(void) {
  const int64_t most = brickwall_max_length;
  brickwall_Wall longest = make_wall(FLEMISH_BOND, most, 3000, NULL, 0);
  longest.openings = kilometer_of_windows();
  EXPECT(count_misfits(&longest) == 0);
  brickwall_Wall tallest = make_wall(ENGLISH_BOND, 3000, most, NULL, 0);
  EXPECT(count_misfits(&tallest) == 0);
  brickwall_Wall smallest = make_wall(STRETCHER_BOND, 1, 1, NULL, 0);
  EXPECT(count_misfits(&smallest) == 1);

  // A mortar joint that's nearly as large as the limits allow still has a volume.
  brickwall_Wall giant = make_wall(STRETCHER_BOND, most, most, NULL, 0);
  giant.brick = (brickwall_Brick){.length = most, .width = most, .height = 1};
  giant.bed_joint = (brickwall_JointLimits){.min = 1, .ideal = most - 1, .max = most};
  brickwall_Plan plan = set_out(&giant);
  EXPECT(plan.quantities.bricks == 1 && plan.quantities.mortar_cubic_mm == most * most * (most - 1));
  brickwall_drop_Plan(&plan);
}

// Whether `right` ever follows `left` in this row's course of the pattern. Both are whole bricks.
static bool is_in_order(const brickwall_Wall *wall, size_t row, brickwall_PartKind left, brickwall_PartKind right) {
  brickwall_FaceList faces = wall->pattern.data[row % wall->pattern.size].faces;
  if (faces.size == 2) return left != right;
  return left == right && (left == brickwall_PartKind_header) == (faces.data[0] == brickwall_Face_header);
}

// Counts the jambs up to x, which numbers the piers and the openings from the left.
static size_t jambs_up_to(const brickwall_Wall *wall, int64_t x) {
  size_t jambs = 0;
  for (size_t k = 0; k < wall->openings.size; k++) {
    const brickwall_Opening *opening = &wall->openings.data[k];
    jambs += (size_t)(opening->x <= x) + (size_t)(opening->x + opening->width <= x);
  }
  return jambs;
}

// Returns whether the row has a run at x that has no header, whole or cut.
static bool lacks_header_at(const brickwall_Row *row, int64_t x) {
  bool has_x = false, has_header = false;
  for (size_t i = 0; i < row->parts.size; i++) {
    brickwall_Part part = row->parts.data[i];
    if (part.kind == brickwall_PartKind_opening) {
      if (has_x) break;
      has_header = false;
      continue;
    }
    has_x |= part.x <= x && x < part.x + part.length;
    has_header |= part.kind == brickwall_PartKind_header || part.kind == brickwall_PartKind_cut_header;
  }
  return has_x && !has_header;
}

// Where two runs lie one on the other, one of them starts over or under the other.
static void expect_tied(const brickwall_Wall *wall, const brickwall_Plan *plan) {
  for (size_t r = 1; r < plan->rows.size; r++) {
    for (size_t k = 0; k <= wall->openings.size; k++) {
      int64_t x = k == 0 ? 0 : wall->openings.data[k - 1].x + wall->openings.data[k - 1].width;
      EXPECT(!lacks_header_at(&plan->rows.data[r - 1], x) || !lacks_header_at(&plan->rows.data[r], x));
    }
  }
}

// No gap, and only a few cuts and bricks out of order, for up to four openings.
static void expect_in_pattern(const brickwall_Wall *wall, const brickwall_Plan *plan) {
  for (size_t r = 0; r < plan->rows.size; r++) {
    int out_of_order = 0, cuts[9] = {0};
    const brickwall_Part *last_whole = NULL;
    for (size_t i = 0; i < plan->rows.data[r].parts.size; i++) {
      const brickwall_Part *part = &plan->rows.data[r].parts.data[i];
      EXPECT(part->kind != brickwall_PartKind_gap);
      if (part->kind == brickwall_PartKind_stretcher || part->kind == brickwall_PartKind_header) {
        out_of_order += last_whole && !is_in_order(wall, r, last_whole->kind, part->kind);
        EXPECT(out_of_order <= 4);
        last_whole = part;
      } else if (part->kind == brickwall_PartKind_opening) {
        out_of_order = 0;
        last_whole = NULL;
      } else if (part->kind != brickwall_PartKind_joint) {
        EXPECT(++cuts[jambs_up_to(wall, part->x + part->length / 2)] <= 4);
        last_whole = NULL;
      }
    }
  }
}

// The four things that README.md promises of English and Flemish bond.
static void expect_in_bond(const brickwall_Wall *wall, const brickwall_Plan *plan) {
  expect_in_pattern(wall, plan);
  expect_tied(wall, plan);
}

static void expect_whole_and_in_bond(const brickwall_Wall *wall, const brickwall_Plan *plan) {
  EXPECT(plan->misfits.size == 0);
  expect_in_bond(wall, plan);
}

static void test_house_walls_keep_english_and_flemish_bond(void) {
  for (int i = 0; i < 600; i++) {
    int bond = i % 2 ? ENGLISH_BOND : FLEMISH_BOND;
    brickwall_Opening openings[4];
    brickwall_Wall wall = random_house(bond, openings);
    wall.min_piece = i % 3 ? 65 : between(1, 65);
    wall.min_offset = i % 5 ? between(45, 46) : between(0, 44);
    check_wall(&wall, expect_in_bond);
  }
}

// Only a short run can have no header and still be in order.
static void test_a_pier_of_any_width_is_tied(void) {
  for (int bond = ENGLISH_BOND; bond <= FLEMISH_BOND; bond++) {
    for (int64_t pier = 450; pier < 1125; pier++) {
      brickwall_Opening door = {.x = pier, .width = between(450, 1800), .height = 450, .is_fixed = true};
      brickwall_Wall wall = make_wall(bond, pier + door.width + between(450, 700), 750, &door, 1);
      for (wall.min_offset = 40; wall.min_offset <= 46; wall.min_offset += 3) check_wall(&wall, expect_in_bond);
    }
  }
}

static brickwall_Face both_reversed[] = {brickwall_Face_stretcher, brickwall_Face_header};

// Returns a course of English bond's, or of Flemish bond's with either face first, at any indent.
static brickwall_Course random_course(int bond, bool is_header_first) {
  brickwall_FaceList english = {is_header_first ? headers : stretchers, 1, 0};
  brickwall_FaceList flemish = {is_header_first ? both : both_reversed, 2, 0};
  return (brickwall_Course){bond == ENGLISH_BOND ? english : flemish, between(0, 11)};
}

// Writes the bond in any way that centers its headers on the other course's stretchers.
static void write_bond(int bond, brickwall_Course courses[2]) {
  for (;;) {
    bool first = between(0, 1), second = bond == ENGLISH_BOND ? !first : between(0, 1);
    courses[0] = random_course(bond, first);
    courses[1] = random_course(bond, second);

    // This is the distance between a header's start in each course, in twelfths.
    int64_t apart = llabs((courses[0].indent + (first ? 0 : 12)) - (courses[1].indent + (second ? 0 : 12)));
    if (bond == ENGLISH_BOND ? apart % 6 == 3 : apart % 18 == 9) return;
  }
}

static void test_english_and_flemish_bond_are_kept_however_they_are_written(void) {
  for (int i = 0; i < 1200; i++) {
    int bond = i % 3 ? ENGLISH_BOND : FLEMISH_BOND;
    brickwall_Opening openings[4];
    brickwall_Course courses[2];
    brickwall_Wall wall = random_house(bond, openings);
    write_bond(bond, courses);
    wall.pattern.data = courses;
    wall.min_piece = i % 4 ? 65 : between(1, 65);
    wall.min_offset = i % 5 ? 46 : between(0, 45);
    wall.cut_step = i % 2 ? 0 : 5;
    check_wall(&wall, expect_in_bond);
  }
}

static void test_rounded_house_walls_keep_english_and_flemish_bond(void) {
  for (int i = 0; i < 300; i++) {
    int bond = i % 2 ? ENGLISH_BOND : FLEMISH_BOND;
    brickwall_Opening openings[4];
    brickwall_Wall wall = random_house(bond, openings);
    wall.min_offset = between(42, 46);
    wall.cut_step = i % 3 ? 5 : between(2, 10);
    check_wall(&wall, expect_in_bond);
  }
}

static void test_suggestions_keep_english_and_flemish_bond(void) {
  for (int i = 0; i < 20; i++) {
    int bond = i % 2 ? ENGLISH_BOND : FLEMISH_BOND;

    // No shift takes a pier under 450 mm.
    brickwall_Opening window = {.x = between(500, 1500), .y = 1050, .width = between(450, 1800), .height = 1050};
    brickwall_Wall wall = make_wall(bond, window.x + window.width + between(500, 2500), 2400, &window, 1);
    wall.min_offset = between(45, 46);
    brickwall_Suggestion found = suggest(&wall, 50);
    wall.openings = found.openings;
    expect_in_bond(&wall, &found.plan);
    brickwall_drop_Suggestion(&found);
  }
}

static void test_plain_walls_have_few_cuts_at_the_bonds_own_lap(void) {
  for (int bond = ENGLISH_BOND; bond <= FLEMISH_BOND; bond++) {
    brickwall_Wall wall = make_wall(bond, 0, 2400, NULL, 0);
    wall.min_offset = 46;

    // Both patterns repeat to the millimeter every 675 mm, so this ends them in every way, twice.
    for (wall.length = 1000; wall.length < 1000 + 2 * 675; wall.length++) check_wall(&wall, expect_whole_and_in_bond);
    wall.length = brickwall_max_length;
    check_wall(&wall, expect_whole_and_in_bond);
  }
}

// The shortest walls have the fewest joints to adjust, so this tries each of those lengths with the
// tightest rules. Then it tries other sizes and rules, and the longest wall and the tallest.
static void expect_plain_walls_in_pattern(brickwall_CourseList pattern, int64_t shortest, int64_t offset) {
  brickwall_Wall wall = make_wall(STRETCHER_BOND, 0, 2400, NULL, 0);
  wall.pattern = pattern;
  wall.min_offset = offset;
  for (wall.length = shortest; wall.length < shortest + 675; wall.length++) check_wall(&wall, expect_in_pattern);
  wall.length = brickwall_max_length;
  check_wall(&wall, expect_in_pattern);
  wall.length = shortest + 50;
  wall.height = brickwall_max_length;
  check_wall(&wall, expect_in_pattern);

  for (int i = 0; i < 300; i++) {
    wall.length = between(shortest, i % 10 ? 9000 : 30000);
    wall.height = between(75, 6000);
    wall.min_piece = i % 2 ? 65 : between(1, 65);
    wall.min_offset = offset - (i % 3 ? between(0, 1) : between(0, offset));
    wall.cut_step = i % 5 ? 0 : between(2, 10);
    check_wall(&wall, expect_in_pattern);
  }
}

static void test_plain_walls_keep_their_headers(void) {
  brickwall_FaceList stretcher = {stretchers, 1, 0}, header = {headers, 1, 0};
  brickwall_Course garden_wall[] = {{stretcher, 0}, {stretcher, 6}, {stretcher, 0}, {header, 9}};
  brickwall_Course header_bond[] = {{header, 0}, {header, 9}};
  expect_plain_walls_in_pattern((brickwall_CourseList){garden_wall, 4, 0}, 2000, 46);
  expect_plain_walls_in_pattern((brickwall_CourseList){header_bond, 2, 0}, 2000, 46);
}

static void test_plain_walls_are_not_chopped_up(void) {
  brickwall_FaceList stretcher = {stretchers, 1, 0};
  brickwall_Course raking[] = {{stretcher, 0}, {stretcher, 4}, {stretcher, 8}};
  expect_plain_walls_in_pattern((brickwall_CourseList){bonds[STRETCHER_BOND], 2, 0}, 2000, 100);
  expect_plain_walls_in_pattern((brickwall_CourseList){bonds[STRETCHER_BOND], 2, 0}, 3000, 102);
  expect_plain_walls_in_pattern((brickwall_CourseList){raking, 3, 0}, 2000, 56);
  expect_plain_walls_in_pattern((brickwall_CourseList){raking, 3, 0}, 2000, 65);
}

static brickwall_JointLimits odd_joint(void) {
  brickwall_JointLimits joint = {.min = between(1, 3)};
  joint.ideal = joint.min + (between(0, 1) ? 0 : between(1, 4));
  joint.max = joint.ideal + (between(0, 1) ? 0 : between(1, between(0, 5) ? 3 : 30));
  return joint;
}

// Adds an opening, often close beside the last one or over it, unless there's no room there.
static void add_odd_opening(brickwall_Wall *wall) {
  brickwall_Opening *openings = wall->openings.data, next = {.is_fixed = between(0, 2) == 0};
  size_t count = wall->openings.size;
  next.x = between(0, wall->length - 1);
  next.y = between(0, 2) ? between(0, wall->height - 1) : 0;
  if (count > 0 && between(0, 3) == 0) {
    next.x = openings[count - 1].x + openings[count - 1].width + (between(0, 1) ? 0 : between(1, wall->brick.length));
  } else if (count > 0 && between(0, 5) == 0) {
    next.x = openings[count - 1].x;
    next.y = openings[count - 1].y + openings[count - 1].height + between(0, 2);
  }

  if (next.x >= wall->length || next.y >= wall->height) return;
  next.width = between(1, between(1, wall->length - next.x));
  next.height = between(1, wall->height - next.y);
  for (size_t k = 0; k < count; k++) {
    brickwall_Opening other = openings[k];
    bool shares_width = next.x < other.x + other.width && other.x < next.x + next.width;
    if (shares_width && next.y < other.y + other.height && other.y < next.y + next.height) return;
  }
  openings[wall->openings.size++] = next;
}

// Returns a small wall with any bricks, joints and pattern, whose openings may touch or be stacked.
// It makes sense, except that its offset may be more than its pattern laps.
static brickwall_Wall odd_wall(brickwall_Face faces[5][4], brickwall_Course courses[5], brickwall_Opening openings[8]) {
  brickwall_Wall wall = {.openings = {openings, 0, 0}, .pattern = {courses, (size_t)between(1, 5), 0}};
  wall.vertical_joint = odd_joint();
  wall.bed_joint = odd_joint();
  bool has_headers = between(0, 1);
  wall.brick.width = between(1, 16);
  wall.brick.height = between(1, 6);
  wall.brick.length = has_headers ? 2 * wall.brick.width + between(wall.vertical_joint.min, wall.vertical_joint.max) : between(1, 32);
  wall.min_piece = between(1, has_headers ? wall.brick.width : wall.brick.length);
  wall.min_offset = between(0, wall.brick.length / 2);
  wall.length = between(1, (wall.brick.length + wall.vertical_joint.ideal) * between(1, 14));
  wall.height = between(1, 70);

  for (size_t i = 0; i < wall.pattern.size; i++) {
    size_t count = between(0, 1) ? 1 : (size_t)between(1, 4);
    for (size_t k = 0; k < count; k++) faces[i][k] = has_headers && between(0, 1) ? brickwall_Face_header : brickwall_Face_stretcher;
    int64_t usual_indent = i % 2 == 0 ? 0 : has_headers ? 9 : 6;
    courses[i] = (brickwall_Course){{faces[i], count, 0}, between(0, 1) ? usual_indent : between(0, 11)};
  }

  for (int64_t tries = between(0, 8); tries > 0; tries--) add_odd_opening(&wall);
  return wall;
}

// Returns whether a joint could start at x, for all that this row's joints say.
static bool suits_row(const brickwall_Wall *wall, const brickwall_Row *row, int64_t x, int64_t width) {
  for (size_t i = 0; i < row->parts.size && wall->min_offset > 0; i++) {
    brickwall_Part part = row->parts.data[i];
    bool is_near = x < part.x + part.length + wall->min_offset && part.x < x + width + wall->min_offset;
    if (part.kind == brickwall_PartKind_joint && is_near) return false;
  }
  return true;
}

// Tries every piece and joint, to say whether a gap could be bricked up with nothing else changed.
static bool can_close(const brickwall_Wall *wall, const brickwall_Plan *plan, size_t r, brickwall_Part gap) {
  bool *can_start = calloc((size_t)gap.length, sizeof *can_start), can_end = false;
  EXPECT(can_start);
  can_start[0] = true;
  for (int64_t at = 0; at < gap.length; at++) {
    if (!can_start[at]) continue;
    for (int64_t end = at + wall->min_piece; end <= at + wall->brick.length; end++) {
      can_end |= end == gap.length;
      for (int64_t width = wall->vertical_joint.min; width <= wall->vertical_joint.max && end + width < gap.length; width++) {
        can_start[end + width] |= (r == 0 || suits_row(wall, &plan->rows.data[r - 1], gap.x + end, width))
          && (r + 1 == plan->rows.size || suits_row(wall, &plan->rows.data[r + 1], gap.x + end, width));
      }
    }
  }
  free(can_start);
  return can_end;
}

// Lowers the wall's offset until it's accepted, and then does as `set_out` does.
static brickwall_Plan set_out_odd_wall(brickwall_Wall *wall) {
  brickwall_PlanOrProblem made = brickwall_set_out(wall);
  while (made.kind == brickwall_PlanOrProblem_failed) {
    EXPECT(made.failed.kind == brickwall_Problem_pattern_breaks_offset && wall->min_offset > 0);
    wall->min_offset--;
    made = brickwall_set_out(wall);
  }
  expect_rules(wall, &made.ok);
  return made.ok;
}

// The library aborts rather than break a rule, so it matters that each of these calls returns.
static void test_odd_walls_get_a_plan_with_no_needless_gap(void) {
  for (int i = 0; i < 20000; i++) {
    brickwall_Face faces[5][4];
    brickwall_Course courses[5];
    brickwall_Opening openings[8];
    brickwall_Wall wall = odd_wall(faces, courses, openings);
    brickwall_Plan plan = set_out_odd_wall(&wall);
    for (size_t r = 0; r < plan.rows.size; r++) {
      for (size_t k = 0; k < plan.rows.data[r].parts.size; k++) {
        brickwall_Part part = plan.rows.data[r].parts.data[k];
        EXPECT(part.kind != brickwall_PartKind_gap || !can_close(&wall, &plan, r, part));
      }
    }
    brickwall_drop_Plan(&plan);

    if (i % 50 != 0) continue;
    brickwall_Suggestion found = suggest(&wall, between(0, 12));
    brickwall_drop_Suggestion(&found);
  }
}

static brickwall_Job make_job(const brickwall_Wall *shared, brickwall_JobWall *walls, size_t count) {
  return (brickwall_Job){
    {walls, count, 0}, shared->height, shared->brick, shared->pattern, shared->vertical_joint, shared->bed_joint,
    shared->min_piece, shared->min_offset, shared->saw_kerf, shared->cut_step,
  };
}

static bool has_left_corner(size_t index, size_t count) { return count == 4 || index > 0; }
static bool has_right_corner(size_t index, size_t count) { return count == 4 || index + 1 < count; }

// Checks each wall's face and each corner, and that no gap could be bricked up. Returns how many
// gaps there are. `wall` has what the job's walls share.
static size_t expect_job_rules(brickwall_Wall wall, const brickwall_JobWallList *walls, const brickwall_JobPlan *plan) {
  size_t count = walls->size, gaps = 0;
  int64_t whole_bricks = 0;
  EXPECT(plan->walls.size == count);
  for (size_t i = 0; i < count; i++) {
    brickwall_Plan face = {.rows = plan->walls.data[i].rows, .misfits = plan->walls.data[i].misfits};
    brickwall_RowList next = plan->walls.data[(i + 1) % count].rows;
    wall.length = walls->data[i].length;
    expect_rules(&wall, &face);
    EXPECT(next.size == face.rows.size);
    bool ran_through = false;
    for (size_t r = 0; r < face.rows.size; r++) {
      brickwall_Row row = face.rows.data[r];
      for (size_t k = 0; k < row.parts.size; k++) {
        brickwall_Part part = row.parts.data[k];
        whole_bricks += part.kind == brickwall_PartKind_stretcher;
        if (part.kind != brickwall_PartKind_gap) continue;
        bool touches_corner_brick = (k == 1 && has_left_corner(i, count)) || (k + 2 == row.parts.size && has_right_corner(i, count));
        EXPECT(touches_corner_brick ? part.length <= wall.vertical_joint.min : !can_close(&wall, &face, r, part));
        gaps++;
      }

      if (!has_right_corner(i, count)) continue;
      brickwall_PartKind own = row.parts.data[row.parts.size - 1].kind, other = next.data[r].parts.data[0].kind;
      bool runs_through = own == brickwall_PartKind_stretcher;
      EXPECT(runs_through ? other == brickwall_PartKind_end : own == brickwall_PartKind_end && other == brickwall_PartKind_stretcher);
      EXPECT(r == 0 || runs_through != ran_through);
      EXPECT(row.y == next.data[r].y && row.bed_joint == next.data[r].bed_joint);
      ran_through = runs_through;
    }
  }
  EXPECT(plan->quantities.whole_bricks == whole_bricks);
  return gaps;
}

// Returns how many gaps the job has.
static size_t set_out_job_and_check(const brickwall_Wall *shared, brickwall_JobWall *walls, size_t count) {
  brickwall_Job job = make_job(shared, walls, count);
  brickwall_JobPlanOrJobProblem made = brickwall_set_out_job(&job);
  EXPECT(made.kind == brickwall_JobPlanOrJobProblem_ok);
  size_t gaps = expect_job_rules(*shared, &job.walls, &made.ok);
  brickwall_drop_JobPlan(&made.ok);
  return gaps;
}

// Suggests shifts for a job that has to be accepted. Drop the suggestion after.
static brickwall_JobSuggestion suggest_for_job(const brickwall_Wall *shared, brickwall_JobWall *walls, size_t count, int64_t max_shift) {
  brickwall_Job job = make_job(shared, walls, count);
  brickwall_JobSuggestionOrJobProblem found = brickwall_suggest_job_shifts(&job, max_shift);
  EXPECT(found.kind == brickwall_JobSuggestionOrJobProblem_ok);
  return found.ok;
}

static void test_jobs_of_one_storey_have_no_gaps(void) {
  for (int i = 0; i < 600; i++) {
    brickwall_Opening openings[4][5];
    brickwall_JobWall walls[4];
    size_t count = (size_t)between(2, 4);
    int64_t height = between(150, 600), indent = between(0, 1) ? 0 : between(0, 11);
    for (size_t k = 0; k < count; k++) {
      // A storey's piers are 450 mm or more, and this adds 215 to those at corners.
      int64_t left = 215 * has_left_corner(k, count), right = 215 * has_right_corner(k, count);
      int64_t length = count == 4 && k >= 2 ? walls[k - 2].length : between(450 + left + right, between(0, 1) ? 2000 : 5000);
      brickwall_Wall inner = make_wall(STRETCHER_BOND, length - left - right, height, openings[k], 0);
      add_storey(&inner, between(0, 1) ? 0 : between(0, 75), between(76, height));
      for (size_t n = 0; n < inner.openings.size; n++) openings[k][n].x += left;
      walls[k] = (brickwall_JobWall){length, inner.openings};
    }

    brickwall_Wall shared = make_wall(STRETCHER_BOND, 0, height, NULL, 0);
    shared.pattern.data = (brickwall_Course[]){{{stretchers, 1, 0}, indent}, {{stretchers, 1, 0}, (indent + 6) % 12}};
    shared.min_piece = (i % 2 ? 102 : 65) - (i % 5 ? 0 : between(0, 56));
    shared.min_offset = (i % 2 ? 56 : 75) - (i % 5 ? 0 : between(0, 56));
    EXPECT(set_out_job_and_check(&shared, walls, count) == 0);
  }
}

// Fills in a small job with any bricks and joints, whose openings may be as near a corner as is
// allowed. Returns what its walls share.
static brickwall_Wall odd_job(brickwall_JobWall *walls, size_t count, brickwall_Opening openings[4][4]) {
  brickwall_Wall shared = make_wall(STRETCHER_BOND, 0, between(1, 50), NULL, 0);
  shared.vertical_joint = odd_joint();
  shared.bed_joint = odd_joint();
  int64_t ideal = shared.vertical_joint.ideal, width = between(1, 16), length = width + ideal + between(0, 20);
  shared.brick = (brickwall_Brick){length, width, between(1, 6)};
  shared.min_piece = between(1, length);
  shared.min_offset = between(0, length - width - ideal);
  while (shared.min_offset > (length + ideal) / 2 - ideal) shared.min_offset--;

  for (size_t k = 0; k < count; k++) {
    int64_t left = length * has_left_corner(k, count), corners = left + length * has_right_corner(k, count);
    walls[k].length = count == 4 && k >= 2 ? walls[k - 2].length : 2 * corners + between(0, length * between(0, 8));
    brickwall_Wall inner = shared;
    inner.length = walls[k].length - corners;
    inner.openings.data = openings[k];
    for (int64_t tries = between(0, 4); tries > 0; tries--) add_odd_opening(&inner);
    for (size_t n = 0; n < inner.openings.size; n++) openings[k][n].x += left;
    walls[k].openings = inner.openings;
  }
  return shared;
}

static void test_odd_jobs_get_a_plan_with_no_needless_gap(void) {
  for (int i = 0; i < 1500; i++) {
    brickwall_Opening openings[4][4];
    brickwall_JobWall walls[4];
    size_t count = (size_t)between(2, 4);
    brickwall_Wall shared = odd_job(walls, count, openings);
    set_out_job_and_check(&shared, walls, count);

    if (i % 15 != 0) continue;
    brickwall_JobSuggestion found = suggest_for_job(&shared, walls, count, between(0, 12));
    expect_job_rules(shared, &found.walls, &found.plan);
    brickwall_drop_JobSuggestion(&found);
  }
}

static void test_extreme_jobs(void) {
  const int64_t most = brickwall_max_length;
  brickwall_Wall shared = make_wall(STRETCHER_BOND, 0, 3000, NULL, 0);
  brickwall_JobWall longest[] = {{most, kilometer_of_windows()}, {.length = 860}, {.length = most}, {.length = 860}};
  EXPECT(set_out_job_and_check(&shared, longest, 4) == 0);
  brickwall_JobWall narrowest[] = {{.length = 860}, {.length = 860}, {.length = 860}, {.length = 860}};
  shared.height = most;
  EXPECT(set_out_job_and_check(&shared, narrowest, 4) == 0);
  shared.height = 1;
  EXPECT(set_out_job_and_check(&shared, narrowest, 4) == 0);

  // The thickest walls, with nearly nothing in them but mortar, still have a volume.
  const int64_t width = most / 4 - 10;
  shared.height = most;
  shared.brick = (brickwall_Brick){.length = most / 4, .width = width, .height = 1};
  shared.bed_joint = (brickwall_JointLimits){.min = 1, .ideal = most - 1, .max = most};
  shared.min_offset = 0;
  brickwall_JobWall square[] = {{.length = most}, {.length = most}, {.length = most}, {.length = most}};
  brickwall_Job giant = make_job(&shared, square, 4);
  brickwall_JobPlanOrJobProblem made = brickwall_set_out_job(&giant);
  EXPECT(made.kind == brickwall_JobPlanOrJobProblem_ok);
  int64_t footprint = 4 * (most - width) * width, mortar = made.ok.quantities.mortar_cubic_mm;
  EXPECT(footprint * (most - 1) < mortar && mortar < footprint * most);
  brickwall_drop_JobPlan(&made.ok);
}

static void test_a_bad_job_is_refused_with_its_wall(void) {
  brickwall_Wall shared = make_wall(STRETCHER_BOND, 0, 2400, NULL, 0);
  brickwall_Job job = make_job(&shared, (brickwall_JobWall[]){{.length = 3000}, {.length = 429}}, 2);
  brickwall_JobPlanOrJobProblem made = brickwall_set_out_job(&job);
  EXPECT(made.kind == brickwall_JobPlanOrJobProblem_failed);
  EXPECT(made.failed.wall_number == 2 && made.failed.reason.kind == brickwall_JobReason_short_wall);

  const char *expected = "wall 2: it must be at least two bricks long for each of its corners";
  brickwall_Text reason = brickwall_describe_job_problem(&made.failed);
  EXPECT(reason.size == strlen(expected) && memcmp(reason.data, expected, reason.size) == 0);
  brickwall_drop_Text(&reason);

  made = brickwall_set_out_job(&(brickwall_Job){0});
  EXPECT(made.kind == brickwall_JobPlanOrJobProblem_failed && made.failed.reason.kind == brickwall_JobReason_bad_wall_count);
}

static bool is_cut(brickwall_Part part) {
  return part.kind == brickwall_PartKind_cut_stretcher || part.kind == brickwall_PartKind_cut_header;
}

// Checks that a step has changed only joints, and cut pieces to the multiple just under or over.
static void expect_rounded_from(int64_t step, brickwall_WallPlan unrounded, brickwall_WallPlan rounded) {
  EXPECT(rounded.rows.size == unrounded.rows.size && rounded.misfits.size == unrounded.misfits.size);
  for (size_t r = 0; r < unrounded.rows.size; r++) {
    brickwall_Row old_row = unrounded.rows.data[r], row = rounded.rows.data[r];
    EXPECT(row.y == old_row.y && row.bed_joint == old_row.bed_joint && row.parts.size == old_row.parts.size);
    for (size_t i = 0; i < row.parts.size; i++) {
      brickwall_Part before = old_row.parts.data[i], after = row.parts.data[i];
      EXPECT(after.kind == before.kind);
      if (after.kind == brickwall_PartKind_joint || (after.x == before.x && after.length == before.length)) continue;
      EXPECT(is_cut(after) && before.length % step != 0);
      EXPECT(after.length % step == 0 && llabs(after.length - before.length) < step);
    }
  }

  for (size_t i = 0; i < unrounded.misfits.size; i++) {
    brickwall_Misfit a = unrounded.misfits.data[i], b = rounded.misfits.data[i];
    EXPECT(a.kind == b.kind && a.x == b.x && a.y == b.y && a.width == b.width && a.height == b.height);
  }
}

static brickwall_WallPlan face_of(const brickwall_Plan *plan) { return (brickwall_WallPlan){plan->rows, plan->misfits}; }

static int64_t odd_step(void) { return between(2, between(0, 3) ? 6 : 40); }

static void test_odd_walls_are_rounded_within_the_rules(void) {
  for (int i = 0; i < 20000; i++) {
    brickwall_Face faces[5][4];
    brickwall_Course courses[5];
    brickwall_Opening openings[8];
    brickwall_Wall wall = odd_wall(faces, courses, openings);
    brickwall_Plan unrounded = set_out_odd_wall(&wall);
    wall.cut_step = odd_step();
    brickwall_Plan rounded = set_out(&wall);
    expect_rounded_from(wall.cut_step, face_of(&unrounded), face_of(&rounded));
    brickwall_drop_Plan(&unrounded);
    brickwall_drop_Plan(&rounded);
  }
}

static void test_odd_jobs_are_rounded_and_get_the_same_shifts(void) {
  for (int i = 0; i < 1000; i++) {
    brickwall_Opening openings[4][4];
    brickwall_JobWall walls[4];
    size_t count = (size_t)between(2, 4);
    brickwall_Wall shared = odd_job(walls, count, openings);
    int64_t max_shift = i % 10 ? 0 : between(1, 6);
    brickwall_JobSuggestion unrounded = suggest_for_job(&shared, walls, count, max_shift);
    shared.cut_step = odd_step();
    brickwall_JobSuggestion found = suggest_for_job(&shared, walls, count, max_shift);
    for (size_t k = 0; k < count; k++) {
      expect_rounded_from(shared.cut_step, unrounded.plan.walls.data[k], found.plan.walls.data[k]);
      for (size_t n = 0; n < walls[k].openings.size; n++) {
        brickwall_Shift a = unrounded.shifts.data[k].data[n], b = found.shifts.data[k].data[n];
        EXPECT(a.dx == b.dx && a.dy == b.dy);
      }
    }
    brickwall_drop_JobSuggestion(&unrounded);
    brickwall_drop_JobSuggestion(&found);
  }
}

static void test_nearly_every_piece_of_a_house_wall_goes_to_a_five(void) {
  int64_t pieces = 0, off_step = 0;
  for (int i = 0; i < 300; i++) {
    brickwall_Opening openings[4];
    brickwall_Wall wall = random_house(STRETCHER_BOND, openings);
    wall.min_offset = 56;
    wall.cut_step = 5;
    brickwall_Plan plan = set_out(&wall);
    pieces += plan.quantities.cut_pieces;
    for (size_t k = 0; k < plan.cuts.size; k++) {
      if (plan.cuts.data[k].length % 5 != 0) off_step += plan.cuts.data[k].count;
    }
    brickwall_drop_Plan(&plan);
  }
  EXPECT(100 * off_step < pieces);
}

static void test_steps(void) {
  test_odd_walls_are_rounded_within_the_rules();
  test_odd_jobs_are_rounded_and_get_the_same_shifts();
  test_nearly_every_piece_of_a_house_wall_goes_to_a_five();
}

static void test_jobs(void) {
  test_jobs_of_one_storey_have_no_gaps();
  test_odd_jobs_get_a_plan_with_no_needless_gap();
  test_a_bad_job_is_refused_with_its_wall();
  test_extreme_jobs();
}

// Both promises about the bond: English and Flemish around openings, and every bond in a plain wall.
static void test_bonds(void) {
  test_plain_walls_are_not_chopped_up();
  test_plain_walls_keep_their_headers();
  test_a_pier_of_any_width_is_tied();
  test_english_and_flemish_bond_are_kept_however_they_are_written();
  test_plain_walls_have_few_cuts_at_the_bonds_own_lap();
  test_house_walls_keep_english_and_flemish_bond();
  test_suggestions_keep_english_and_flemish_bond();
  test_rounded_house_walls_keep_english_and_flemish_bond();
}

// The rules, the refusals and the promise about gaps, for single walls.
static void test_walls(void) {
  test_random_walls_keep_the_rules();
  test_house_walls_in_stretcher_bond_have_no_misfits();
  test_a_fixed_opening_stays_and_its_misfit_is_reported();
  test_a_bad_wall_is_refused_with_a_reason();
  test_extreme_sizes();
  test_odd_walls_get_a_plan_with_no_needless_gap();
  test_two_storeys_in_stretcher_bond_have_no_gaps();
}

// Runs the group that it's given, which is "jobs", "steps" or "bonds", or else tests single walls.
int main(int argc, char **argv) {
  if (argc > 1 && strcmp(argv[1], "jobs") == 0) {
    test_jobs();
  } else if (argc > 1 && strcmp(argv[1], "steps") == 0) {
    test_steps();
  } else if (argc > 1 && strcmp(argv[1], "bonds") == 0) {
    test_bonds();
  } else {
    test_walls();
  }
  puts("The C tests passed.");
}
