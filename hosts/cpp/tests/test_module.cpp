// This is built twice for modules_test.cpp, with `library` and `plugin` as its NAME.
#include "test_module.hpp"

extern "C" [[gnu::visibility("default")]] const Module *NAME() { return &this_module; }
