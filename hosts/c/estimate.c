// A small caller: sets out one wall and then a garage of four, and prints what a quote needs.
//
//   estimate [DRAWING.svg]
#include <inttypes.h>
#include <stdio.h>
#include "brickwall.h"

#define COUNT(array) (sizeof(array) / sizeof(array)[0])

enum { MAX_SHIFT = 50 };

static brickwall_Face stretchers[] = {brickwall_Face_stretcher};

// Stretcher bond: every other row starts with half a brick, which is 6 twelfths.
static brickwall_Course pattern[] = {
  {.faces = {stretchers, 1, 0}, .indent = 0},
  {.faces = {stretchers, 1, 0}, .indent = 6},
};

static brickwall_Opening openings[] = {
  {.x = 665, .y = 0, .width = 910, .height = 2100, .is_fixed = true},
  {.x = 2270, .y = 1050, .width = 1135, .height = 1050, .is_fixed = false},
};

static const brickwall_Wall front = {
  .length = 4040,
  .height = 2400,
  .openings = {openings, COUNT(openings), 0},
  .brick = {.length = 215, .width = 102, .height = 65},
  .pattern = {pattern, COUNT(pattern), 0},
  .vertical_joint = {.min = 8, .ideal = 10, .max = 12},
  .bed_joint = {.min = 8, .ideal = 10, .max = 12},
  .min_piece = 65,
  .min_offset = 50,
  .saw_kerf = 3,
};

static brickwall_Opening main_door[] = {{.x = 665, .y = 0, .width = 2260, .height = 2100, .is_fixed = true}};
static brickwall_Opening side_window[] = {{.x = 2270, .y = 1050, .width = 1135, .height = 1050, .is_fixed = false}};

// From left to right, as seen from outside.
static brickwall_JobWall walls[] = {
  {.length = 3590, .openings = {main_door, COUNT(main_door), 0}},
  {.length = 5840, .openings = {side_window, COUNT(side_window), 0}},
  {.length = 3590},
  {.length = 5840},
};

static const brickwall_Job garage = {
  .walls = {walls, COUNT(walls), 0},
  .height = 2400,
  .brick = {.length = 215, .width = 102, .height = 65},
  .pattern = {pattern, COUNT(pattern), 0},
  .vertical_joint = {.min = 8, .ideal = 10, .max = 12},
  .bed_joint = {.min = 8, .ideal = 10, .max = 12},
  .min_piece = 65,
  .min_offset = 50,
  .saw_kerf = 3,
  .cut_step = 5,  // The saw's stop is marked in fives.
};

static void print_rows(const brickwall_RowList *rows, const brickwall_MisfitList *misfits) {
  static const char *const misfit_names[] = {
    [brickwall_MisfitKind_sliver] = "only a sliver would fit",
    [brickwall_MisfitKind_no_bond] = "there's no place for a joint",
    [brickwall_MisfitKind_sill] = "a sill is between rows",
    [brickwall_MisfitKind_head] = "a head is between rows",
    [brickwall_MisfitKind_top] = "the top is between rows",
  };

  printf("%zu rows, %zu misfits\n", rows->size, misfits->size);
  for (size_t i = 0; i < misfits->size; i++) {
    const brickwall_Misfit *misfit = &misfits->data[i];
    printf("  %s: %" PRId64 " x %" PRId64 " mm at (%" PRId64 ", %" PRId64 ")\n",
           misfit_names[misfit->kind], misfit->width, misfit->height, misfit->x, misfit->y);
  }
}

static void print_materials(const brickwall_CutList *cuts, const brickwall_Quantities *total) {
  for (size_t i = 0; i < cuts->size; i++) {
    const brickwall_Cut *cut = &cuts->data[i];
    printf("  cut %3" PRId64 " %s to %" PRId64 " mm\n", cut->count,
           cut->face == brickwall_Face_header ? "headers" : "stretchers", cut->length);
  }

  printf("  %" PRId64 " bricks, of which %" PRId64 " are cut into %" PRId64 " pieces, and %" PRId64 " liters of mortar\n",
         total->bricks, total->bricks_to_cut, total->cut_pieces, total->mortar_liters);
}

static void print_plan(const brickwall_Plan *plan) {
  print_rows(&plan->rows, &plan->misfits);
  print_materials(&plan->cuts, &plan->quantities);
}

static void print_job_plan(const brickwall_JobPlan *plan) {
  for (size_t i = 0; i < plan->walls.size; i++) {
    printf("  wall %zu: ", i + 1);
    print_rows(&plan->walls.data[i].rows, &plan->walls.data[i].misfits);
  }
  print_materials(&plan->cuts, &plan->quantities);
}

// Returns whether any opening moves. `place` says which wall they're in, if that's needed.
static bool print_shifts(const brickwall_ShiftList *shifts, const char *place) {
  bool has_moved = false;
  for (size_t i = 0; i < shifts->size; i++) {
    brickwall_Shift shift = shifts->data[i];
    if (shift.dx == 0 && shift.dy == 0) continue;
    printf("Move opening %zu%s by %+" PRId64 " mm along and %+" PRId64 " mm up\n", i + 1, place, shift.dx, shift.dy);
    has_moved = true;
  }
  return has_moved;
}

static void print_suggestion(const brickwall_Suggestion *suggestion) {
  if (!print_shifts(&suggestion->shifts, "")) {
    puts("No shift was found that helps");
    return;
  }

  printf("Then: ");
  print_plan(&suggestion->plan);
}

static void print_job_suggestion(const brickwall_JobSuggestion *suggestion) {
  bool has_moved = false;
  for (size_t i = 0; i < suggestion->shifts.size; i++) {
    char place[32];
    snprintf(place, sizeof place, " of wall %zu", i + 1);
    has_moved |= print_shifts(&suggestion->shifts.data[i], place);
  }
  if (!has_moved) {
    puts("No shift was found that helps");
    return;
  }

  puts("Then:");
  print_job_plan(&suggestion->plan);
}

static void draw_box(FILE *svg, const char *color, int64_t x, int64_t y, int64_t width, int64_t height) {
  // The wall's y goes up, and the picture's goes down.
  fprintf(svg, "<rect fill='%s' x='%" PRId64 "' y='%" PRId64 "' width='%" PRId64 "' height='%" PRId64 "'/>\n",
          color, x, -y - height, width, height);
}

// Draws whole bricks in red, the ends of corner bricks in brown, cut ones in yellow and misfits in black.
static void draw_wall(FILE *svg, const brickwall_Job *job, const brickwall_JobWall *wall, const brickwall_WallPlan *plan) {
  static const char *const colors[] = {
    [brickwall_PartKind_stretcher] = "#b5533c",
    [brickwall_PartKind_header] = "#8c3b2a",
    [brickwall_PartKind_cut_stretcher] = "#e8a838",
    [brickwall_PartKind_cut_header] = "#e8a838",
    [brickwall_PartKind_joint] = NULL,
    [brickwall_PartKind_opening] = NULL,
    [brickwall_PartKind_gap] = NULL,
    [brickwall_PartKind_end] = "#5e2a1e",
  };

  draw_box(svg, "#e4ded2", 0, 0, wall->length, job->height);
  for (size_t i = 0; i < plan->rows.size; i++) {
    const brickwall_Row *row = &plan->rows.data[i];
    for (size_t j = 0; j < row->parts.size; j++) {
      const brickwall_Part *part = &row->parts.data[j];
      if (!colors[part->kind]) continue;
      draw_box(svg, colors[part->kind], part->x, row->y + row->bed_joint, part->length, job->brick.height);
    }
  }
  for (size_t i = 0; i < plan->misfits.size; i++) {
    const brickwall_Misfit *misfit = &plan->misfits.data[i];
    draw_box(svg, "#222", misfit->x, misfit->y, misfit->width, misfit->height);
  }
  for (size_t i = 0; i < wall->openings.size; i++) {
    const brickwall_Opening *opening = &wall->openings.data[i];
    draw_box(svg, "#bcd8e6", opening->x, opening->y, opening->width, opening->height);
  }
}

// Draws the walls one under another. Returns whether it could.
static bool draw(const char *path, const brickwall_Job *job, const brickwall_JobPlan *plan) {
  int64_t width = 0, step = job->height + 300;
  for (size_t i = 0; i < job->walls.size; i++) {
    if (job->walls.data[i].length > width) width = job->walls.data[i].length;
  }

  FILE *svg = fopen(path, "w");
  if (!svg) return false;
  fprintf(svg, "<svg xmlns='http://www.w3.org/2000/svg' viewBox='0 %" PRId64 " %" PRId64 " %" PRId64 "'>\n",
          -job->height, width, step * (int64_t)job->walls.size);
  for (size_t i = 0; i < job->walls.size; i++) {
    fprintf(svg, "<g transform='translate(0 %" PRId64 ")'>\n", step * (int64_t)i);
    draw_wall(svg, job, &job->walls.data[i], &plan->walls.data[i]);
    fputs("</g>\n", svg);
  }
  fputs("</svg>\n", svg);
  bool is_written = !ferror(svg);
  return fclose(svg) == 0 && is_written;
}

static int refuse(brickwall_Text reason) {
  fprintf(stderr, "Can't set this out: %.*s\n", (int)reason.size, reason.data);
  brickwall_drop_Text(&reason);
  return 1;
}

static int estimate_wall(const brickwall_Wall *wall) {
  brickwall_PlanOrProblem drawn = brickwall_set_out(wall);
  if (drawn.kind == brickwall_PlanOrProblem_failed) return refuse(brickwall_describe(&drawn.failed));
  printf("One wall, as drawn: ");
  print_plan(&drawn.ok);
  brickwall_drop_Plan(&drawn.ok);

  brickwall_SuggestionOrProblem shifted = brickwall_suggest_shifts(wall, MAX_SHIFT);
  if (shifted.kind == brickwall_SuggestionOrProblem_failed) return refuse(brickwall_describe(&shifted.failed));
  print_suggestion(&shifted.ok);
  brickwall_drop_Suggestion(&shifted.ok);
  return 0;
}

// Also draws the job, unless `path` is NULL.
static int estimate_job(const brickwall_Job *job, const char *path) {
  brickwall_JobPlanOrJobProblem drawn = brickwall_set_out_job(job);
  if (drawn.kind == brickwall_JobPlanOrJobProblem_failed) return refuse(brickwall_describe_job_problem(&drawn.failed));
  printf("A garage, as drawn, with a cut step of %" PRId64 " mm:\n", job->cut_step);
  print_job_plan(&drawn.ok);
  bool is_drawn = !path || draw(path, job, &drawn.ok);
  brickwall_drop_JobPlan(&drawn.ok);
  if (!is_drawn) {
    perror(path);
    return 1;
  }

  brickwall_JobSuggestionOrJobProblem shifted = brickwall_suggest_job_shifts(job, MAX_SHIFT);
  if (shifted.kind == brickwall_JobSuggestionOrJobProblem_failed) return refuse(brickwall_describe_job_problem(&shifted.failed));
  print_job_suggestion(&shifted.ok);
  brickwall_drop_JobSuggestion(&shifted.ok);
  return 0;
}

int main(int argc, char **argv) {
  return estimate_wall(&front) || estimate_job(&garage, argc < 2 ? NULL : argv[1]);
}
