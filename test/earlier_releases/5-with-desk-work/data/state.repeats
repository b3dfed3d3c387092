ÿYZ˜ôOÉÑÒ½lÆÝÛFæ‰/¶áðyf»ÖgèËHLP