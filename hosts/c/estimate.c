// A small caller: sets out the front of a garage, and prints what a quote needs.
//
//   estimate [DRAWING.svg]
#include <inttypes.h>
#include <stdio.h>
#include "brickwall.h"

#define COUNT(array) (sizeof(array) / sizeof(array)[0])

enum { MAX_SHIFT = 50 };

static brickwall_Face stretchers[] = {brickwall_Face_stretcher};

// Stretcher bond: every other row starts with half a brick, which is 6 twelfths.
static brickwall_Course pattern[] = {
  {.faces = {stretchers, 1, 0}, .indent = 0},
  {.faces = {stretchers, 1, 0}, .indent = 6},
};

static brickwall_Opening openings[] = {
  {.x = 665, .y = 0, .width = 910, .height = 2100, .is_fixed = true},
  {.x = 2270, .y = 1050, .width = 1135, .height = 1050, .is_fixed = false},
};

static const brickwall_Wall garage = {
  .length = 4040,
  .height = 2400,
  .openings = {openings, COUNT(openings), 0},
  .brick = {.length = 215, .width = 102, .height = 65},
  .pattern = {pattern, COUNT(pattern), 0},
  .vertical_joint = {.min = 8, .ideal = 10, .max = 12},
  .bed_joint = {.min = 8, .ideal = 10, .max = 12},
  .min_piece = 65,
  .min_offset = 50,
  .saw_kerf = 3,
};

static void print_plan(const brickwall_Plan *plan) {
  static const char *const misfit_names[] = {
    [brickwall_MisfitKind_sliver] = "only a sliver would fit",
    [brickwall_MisfitKind_no_bond] = "there's no place for a joint",
    [brickwall_MisfitKind_sill] = "a sill is between rows",
    [brickwall_MisfitKind_head] = "a head is between rows",
    [brickwall_MisfitKind_top] = "the top is between rows",
  };

  printf("%zu rows, %zu misfits\n", plan->rows.size, plan->misfits.size);
  for (size_t i = 0; i < plan->misfits.size; i++) {
    const brickwall_Misfit *misfit = &plan->misfits.data[i];
    printf("  %s: %" PRId64 " x %" PRId64 " mm at (%" PRId64 ", %" PRId64 ")\n",
           misfit_names[misfit->kind], misfit->width, misfit->height, misfit->x, misfit->y);
  }

  for (size_t i = 0; i < plan->cuts.size; i++) {
    const brickwall_Cut *cut = &plan->cuts.data[i];
    printf("  cut %3" PRId64 " %s to %" PRId64 " mm\n", cut->count,
           cut->face == brickwall_Face_header ? "headers" : "stretchers", cut->length);
  }

  const brickwall_Quantities *total = &plan->quantities;
  printf("  %" PRId64 " bricks, of which %" PRId64 " are cut into %" PRId64 " pieces, and %" PRId64 " liters of mortar\n",
         total->bricks, total->bricks_to_cut, total->cut_pieces, total->mortar_liters);
}

static void print_suggestion(const brickwall_Suggestion *suggestion) {
  bool has_moved = false;
  for (size_t i = 0; i < suggestion->shifts.size; i++) {
    brickwall_Shift shift = suggestion->shifts.data[i];
    if (shift.dx == 0 && shift.dy == 0) continue;
    printf("Move opening %zu by %+" PRId64 " mm along and %+" PRId64 " mm up\n", i + 1, shift.dx, shift.dy);
    has_moved = true;
  }
  if (!has_moved) {
    puts("No shift was found that helps");
    return;
  }

  printf("Then: ");
  print_plan(&suggestion->plan);
}

static void draw_box(FILE *svg, const char *color, int64_t x, int64_t y, int64_t width, int64_t height) {
  // The wall's y goes up, and the picture's goes down.
  fprintf(svg, "<rect fill='%s' x='%" PRId64 "' y='%" PRId64 "' width='%" PRId64 "' height='%" PRId64 "'/>\n",
          color, x, -y - height, width, height);
}

// Draws whole bricks in red, cut ones in yellow and misfits in black. Returns whether it could.
static bool draw(const char *path, const brickwall_Wall *wall, const brickwall_Plan *plan) {
  static const char *const colors[] = {
    [brickwall_PartKind_stretcher] = "#b5533c",
    [brickwall_PartKind_header] = "#8c3b2a",
    [brickwall_PartKind_cut_stretcher] = "#e8a838",
    [brickwall_PartKind_cut_header] = "#e8a838",
    [brickwall_PartKind_joint] = NULL,
    [brickwall_PartKind_opening] = NULL,
    [brickwall_PartKind_gap] = NULL,
    [brickwall_PartKind_end] = "#8c3b2a",
  };

  FILE *svg = fopen(path, "w");
  if (!svg) return false;
  fprintf(svg, "<svg xmlns='http://www.w3.org/2000/svg' viewBox='0 %" PRId64 " %" PRId64 " %" PRId64 "'>\n",
          -wall->height, wall->length, wall->height);
  draw_box(svg, "#e4ded2", 0, 0, wall->length, wall->height);
  for (size_t i = 0; i < plan->rows.size; i++) {
    const brickwall_Row *row = &plan->rows.data[i];
    for (size_t j = 0; j < row->parts.size; j++) {
      const brickwall_Part *part = &row->parts.data[j];
      if (!colors[part->kind]) continue;
      draw_box(svg, colors[part->kind], part->x, row->y + row->bed_joint, part->length, wall->brick.height);
    }
  }
  for (size_t i = 0; i < plan->misfits.size; i++) {
    const brickwall_Misfit *misfit = &plan->misfits.data[i];
    draw_box(svg, "#222", misfit->x, misfit->y, misfit->width, misfit->height);
  }
  for (size_t i = 0; i < wall->openings.size; i++) {
    const brickwall_Opening *opening = &wall->openings.data[i];
    draw_box(svg, "#bcd8e6", opening->x, opening->y, opening->width, opening->height);
  }
  fputs("</svg>\n", svg);
  bool is_written = !ferror(svg);
  return fclose(svg) == 0 && is_written;
}

static int refuse(const brickwall_Problem *problem) {
  brickwall_Text reason = brickwall_describe(problem);
  fprintf(stderr, "Can't set out this wall: %.*s\n", (int)reason.size, reason.data);
  brickwall_drop_Text(&reason);
  return 1;
}

int main(int argc, char **argv) {
  brickwall_PlanOrProblem drawn = brickwall_set_out(&garage);
  if (drawn.kind == brickwall_PlanOrProblem_failed) return refuse(&drawn.failed);
  printf("As drawn: ");
  print_plan(&drawn.ok);
  bool is_drawn = argc < 2 || draw(argv[1], &garage, &drawn.ok);
  brickwall_drop_Plan(&drawn.ok);
  if (!is_drawn) {
    perror(argv[1]);
    return 1;
  }

  brickwall_SuggestionOrProblem shifted = brickwall_suggest_shifts(&garage, MAX_SHIFT);
  if (shifted.kind == brickwall_SuggestionOrProblem_failed) return refuse(&shifted.failed);
  print_suggestion(&shifted.ok);
  brickwall_drop_Suggestion(&shifted.ok);
  return 0;
}
