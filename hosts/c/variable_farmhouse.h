// For tests, farmhouse.h's constants get other names, and variables take their place, so that the pool can change.
#define farmhouse committed_farmhouse
#define first_of_may committed_first_of_may
#include "farmhouse.h"
#undef farmhouse
#undef first_of_may
static pool_Design farmhouse;
static pool_Start first_of_may;
