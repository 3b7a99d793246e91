/* Reads a product file as the scanner does, and writes down what it would say. */
#define _POSIX_C_SOURCE 200809L
#include <stdio.h>
#include <stdlib.h>
#include <string.h>
#include "phrasefile.h"

static uint64_t get(const uint8_t *at, int size) {
  uint64_t value = 0;
  for (int i = 0; i < size; i++) value |= (uint64_t)at[i] << 8 * i;
  return value;
}

/* Once this has passed, every entry and every code is inside the file. */
static const char *check(const uint8_t *file, size_t file_size) {
  if (file_size < PF_HEADER_SIZE + PF_CHECKSUM_SIZE || memcmp(file, "TSPF", 4) != 0) {
    return "not a product file";
  }
  size_t size = file_size - PF_CHECKSUM_SIZE;
  if (get(file + size, PF_CHECKSUM_SIZE) != pf_crc32(file, size)) return "the checksum is wrong";

  uint64_t count = get(file + 4, 4), code_count = 0;
  if (count > (size - PF_HEADER_SIZE) / PF_ENTRY_SIZE) return "the index is cut short";

  const uint8_t *entry = file + PF_HEADER_SIZE;
  for (uint64_t i = 0; i < count; i++, entry += PF_ENTRY_SIZE) {
    if (i > 0 && get(entry, 8) <= get(entry - PF_ENTRY_SIZE, 8)) return "the index is out of order";
    if (get(entry + 8, 4) != code_count) return "the index doesn't match the codes";
    code_count += get(entry + 12, 4);
  }
  if (code_count * 2 != (uint64_t)(file + size - entry)) return "the index doesn't match the codes";
  return NULL;
}

/* Returns text for the caller to free, or NULL if memory has run out. */
static char *transcribe(const uint8_t *codes, size_t count, const char *const *texts) {
  char *transcript = NULL;
  size_t size;
  FILE *out = open_memstream(&transcript, &size);
  if (!out) return NULL;

  for (size_t i = 0; i < count; i++) {
    unsigned code = (unsigned)get(codes + 2 * i, 2);
    if (code == PF_PAUSE) {
      int is_long = i + 1 < count && get(codes + 2 * (i + 1), 2) == PF_PAUSE;
      fputc(is_long ? '.' : ',', out);
      i += is_long;
      continue;
    }
    if (i > 0) fputc(' ', out);
    if (texts[code]) fputs(texts[code], out);
    else fprintf(out, "[#%u]", code);
  }

  int has_failed = ferror(out);
  if (fclose(out) != 0 || has_failed) {
    free(transcript);
    return NULL;
  }
  return transcript;
}

const char *pf_read(const uint8_t *file, size_t file_size, const pf_clip *clips, size_t clip_count,
                    pf_visitor *visit, void *context) {
  const char *problem = check(file, file_size);
  if (problem) return problem;

  const char **texts = calloc(UINT16_MAX + 1, sizeof *texts);
  if (!texts) return "out of memory";
  for (size_t i = 0; i < clip_count; i++) texts[clips[i].number] = clips[i].text;

  size_t count = get(file + 4, 4);
  const uint8_t *entry = file + PF_HEADER_SIZE, *codes = entry + count * PF_ENTRY_SIZE;
  for (size_t i = 0; i < count && !problem; i++, entry += PF_ENTRY_SIZE) {
    char *transcript = transcribe(codes + 2 * get(entry + 8, 4), get(entry + 12, 4), texts);
    if (transcript) visit(context, get(entry, 8), transcript);
    else problem = "out of memory";
    free(transcript);
  }

  free(texts);
  return problem;
}
