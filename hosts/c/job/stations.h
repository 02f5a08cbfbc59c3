// The stations that `stats` has met, in the order of its rows.
//
// They're kept in an AA tree, which stays balanced in whatever order they come. POSIX's tsearch won't
// do, since a walk of its tree can't return a result, and it has no quick way to free one.
#pragma once
#include "tally.h"

// A station, and the tree of those below it. NULL is an empty tree.
typedef struct Station {
  struct Station *left, *right;
  int level;      // A left child's is lower. A right child's may be the same, but not twice in a row.
  rain_Value id;  // It's missing for rainfall that has no station before it.
  Tally tally;
} Station;

// Gives equal numbers the same units and scale. That scale is 0 just for a whole number of 64 bits.
static rain_Amount normalized(rain_Amount number) {
  rain_IntOrInexact whole = rain_Amount_units_at(&number, 0);
  if (whole.kind == rain_IntOrInexact_ok) return (rain_Amount){.units = whole.ok, .scale = 0};

  for (; number.units % 10 == 0; number.scale--) number.units /= 10;
  return number;
}

// Numbers come first, then a trace, and then a missing station.
static int rank_of_kind(rain_Value id) {
  if (id.kind == rain_Value_amount) return 0;
  return id.kind == rain_Value_trace ? 1 : 2;
}

// Numbers go by scale and then by units. All that get a row have scale 0, so rows are in numerical order.
static int compare_ids(rain_Value a, rain_Value b) {
  if (a.kind != rain_Value_amount || b.kind != rain_Value_amount) return rank_of_kind(a) - rank_of_kind(b);
  if (a.amount.scale != b.amount.scale) return a.amount.scale - b.amount.scale;
  return (a.amount.units > b.amount.units) - (a.amount.units < b.amount.units);
}

// These two are the AA tree's rotations. Each mends one of the rules for levels, and returns the new top.
static Station *skew(Station *top) {
  Station *left = top->left;
  if (!left || left->level != top->level) return top;
  top->left = left->right;
  left->right = top;
  return left;
}

static Station *split(Station *top) {
  Station *right = top->right;
  if (!right || !right->right || right->right->level != top->level) return top;
  top->right = right->left;
  right->left = top;
  right->level++;
  return right;
}

// Adds a station that isn't in the tree, and returns the new top.
static Station *insert_station(Station *top, Station *station) {
  if (!top) return station;
  Station **side = compare_ids(station->id, top->id) < 0 ? &top->left : &top->right;
  *side = insert_station(*side, station);
  return split(skew(top));
}

static Station *find_or_add_station(Station **tree, rain_Value id) {
  if (id.kind == rain_Value_amount) id.amount = normalized(id.amount);
  for (Station *each = *tree; each;) {
    int order = compare_ids(id, each->id);
    if (order == 0) return each;
    each = order < 0 ? each->left : each->right;
  }

  Station *station = malloc(sizeof *station);
  if (!station) die("stats", "out of memory");
  *station = (Station){.id = id};
  if (id.kind == rain_Value_amount && id.amount.scale != 0) {
    lose_row(&station->tally, "its number isn't a whole number of 64 bits");
  }

  *tree = insert_station(*tree, station);
  return station;
}

static void free_stations(Station *tree) {
  if (!tree) return;
  free_stations(tree->left);
  free_stations(tree->right);
  free(tree);
}
