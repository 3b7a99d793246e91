/* The scanner's product file: its original writer, and the reader that prints what it will say.
 *
 * All numbers are unsigned and little-endian.
 *
 *   "TSPF"
 *   u32  the number of products
 *   for each product, in rising order of barcode:
 *     u64  its barcode
 *     u32  how many codes come before its first one
 *     u32  how many codes it has
 *   u16  each code of each product, in the same order
 *   u32  the CRC-32 of everything above
 *
 * A code is the number of a clip to play, or 0 for a short pause. Two of those make a long pause.
 */
#ifndef PHRASEFILE_H
#define PHRASEFILE_H

#include <stddef.h>
#include <stdint.h>

#define PF_HEADER_SIZE 8
#define PF_ENTRY_SIZE 16
#define PF_CHECKSUM_SIZE 4
#define PF_PAUSE 0

typedef struct {
  uint16_t number;
  const char *text;
} pf_clip;

typedef struct {
  uint64_t barcode;
  const char *brand, *name, *quantity, *warning;
} pf_product;

/* Both functions return NULL, or else a constant string that says what went wrong. */

/* Makes a product file, which the caller frees. It looks up one word at a time, skips any that has
 * no clip, says numbers digit by digit, and stops after 24 clips. */
const char *pf_write(const pf_product *products, size_t product_count, const pf_clip *clips,
                     size_t clip_count, uint8_t **file, size_t *file_size);

/* Passes each product's transcript to `visit`. A short pause is shown as a comma, a long one as a
 * period, and a clip that isn't listed as [#NUMBER]. The text lasts until `visit` returns. */
typedef void pf_visitor(void *context, uint64_t barcode, const char *transcript);
const char *pf_read(const uint8_t *file, size_t file_size, const pf_clip *clips, size_t clip_count,
                    pf_visitor *visit, void *context);

uint32_t pf_crc32(const uint8_t *bytes, size_t size);

#endif
